// Compares the package with a slow model, on small machines that are made of tables.
import random
import savecheck {
  Cause, Computation, Difference, Options, Outcome, Problem, Saving, Stretch, Trial,
}
import sim
import tasks

const input_count = 3
const place_count = 4
const wear_count = 5

type Key = Int where 0 <= it < input_count
type Script = List<Key> where it.size <= 10
type Scripts = List<Script> where 1 <= it.size <= 3

// What a run shows depends only on its place. Its wear can't be seen, but changes what a later save
// or restore does, so some damage takes several sessions.
data State { place: Int, wear: Int }

data Place {
  next: List<Int>,  // For each input.
  refuses: Int,     // An input, or a larger number for none.
  shows: Int,
  wears_to: List<Int>,  // What a step from here turns each amount of wear into.
}

// What happens to one state. With none, the save or the restore fails.
data Handling { saves_as: State?, left_as: State, restores_as: State? }

data Machine {
  places: List<Place>,
  handling: Map<State, Handling>,
  can_duplicate: Bool = false,
  forbidden: List<State> = [],
}

Machine is Computation {
  fn start(self) -> State { State { place: 0, wear: 0 } }

  fn step(self, edit state: State, input: Int) {
    place = @places[state.place]
    state = State { place: place.next[input], wear: place.wears_to[state.wear] }
    if place.refuses == input { fail Problem("no") }
  }

  fn allows_saving(self, state: State) -> Bool { not @forbidden.has(state) }

  fn save(self, edit state: State) -> State {
    if @forbidden.has(state) { panic("saved where it isn't allowed") }
    handling = @handling[state]
    state = handling.left_as
    handling.saves_as else fail Problem("can't save")
  }

  fn restore(self, saved: State) -> State {
    @handling[saved].restores_as else fail Problem("can't restore")
  }

  fn observe(self, state: State) -> Int { @places[state.place].shows }
  fn duplicate(self, state: State) -> State? {
    if @can_duplicate { state } else { none }
  }
}

fn random_machine(edit rng: random.Rng) -> Machine {
  // Nothing goes wrong until there's this much wear, which comes from saves or else from restores.
  safe_wear = rng.below(wear_count)
  saves_wear = rng.chance(0.25)
  var handling = Map<State, Handling>()
  for place in 0..place_count {
    for wear in 0..wear_count {
      state = State { place, wear }
      worn = State { place, wear: min(wear + 1, wear_count - 1) }
      (left, back) = if saves_wear { (worn, state) } else { (state, worn) }
      risk = if wear < safe_wear { 0.0 } else { 0.15 }
      handling[state] = Handling {
        saves_as: if rng.chance(risk / 2.0) { none } else { mishandle(edit rng, state, risk) },
        left_as: mishandle(edit rng, left, risk),
        restores_as: if rng.chance(risk / 2.0) { none } else { mishandle(edit rng, back, risk) },
      }
    }
  }

  places = List.filled_by(place_count, _ => Place {
    next: List.filled_by(input_count, _ => rng.below(place_count)),
    refuses: rng.below(5 * input_count),
    shows: rng.below(2),
    wears_to: List.filled_by(wear_count, wear => {
      if wear > 0 and rng.chance(0.25) { rng.below(wear_count) } else { wear }
    }),
  })

  Machine { places, handling }
}

// Saving is forbidden in some places, and with some amounts of wear, so that a run that has been
// saved or resumed may answer differently.
fn strict_machine(edit rng: random.Rng) -> Machine {
  var machine = random_machine(edit rng)
  for place in 0..place_count {
    odds = if rng.chance(0.3) { 0.9 } else { 0.1 }
    for wear in 0..wear_count {
      if rng.chance(odds) { machine.forbidden.push(State { place, wear }) }
    }
  }

  machine
}

fn mishandle(edit rng: random.Rng, state: State, risk: F64) -> State {
  if rng.chance(risk) { State { ..state, place: rng.below(place_count) } } else { state }
}

// The model. It reads the tables for itself, and shares no code with the package.

type Interruption = (Int, Saving)
data Broke { outcome: Outcome<Int> }

fn Machine.interrupted(self, state: State, saving: Saving) -> State fails Broke {
  (discarded, round_trips) = match saving {
    :resume | :resume_after(_) | :resume_after_saves(_) => (0, 1)
    :resume_repeatedly(times) => (0, Int(times))
    :save_repeatedly(times) => (times - 1, 1)
    :save_and_continue => (1, 0)
  }

  var now = state
  for round in 0..discarded + round_trips {
    if @forbidden.has(now) { continue }
    saved = @handling[now].saves_as else fail Broke { outcome: :save_failed("can't save") }
    now = if round < discarded {
      @handling[now].left_as
    } else {
      @handling[saved].restores_as else fail Broke { outcome: :restore_failed("can't restore") }
    }
  }

  now
}

// All that a run shows: at each point once any interruption is over, and after each input. It ends
// early if a save or a restore fails.
fn Machine.history(self, inputs: [Int], interruptions: [Interruption]) -> List<Outcome<Int>> {
  var state = State { place: 0, wear: 0 }, seen = List<Outcome<Int>>()
  for point in 0..=inputs.size {
    for (at, saving) in interruptions {
      if at != point { continue }
      state = @interrupted(state, saving) catch broke { return seen + [broke.outcome] }
    }

    place = @places[state.place]
    seen.push(:observed(place.shows))
    input = inputs.get(point) else break
    state = State { place: place.next[input], wear: place.wears_to[state.wear] }
    shown = @places[state.place].shows
    seen.push(if place.refuses == input { :step_failed("no", shown) } else { :observed(shown) })
  }

  seen
}

fn Machine.differs(self, inputs: [Int], interruptions: [Interruption]) -> Bool {
  @history(inputs, interruptions) != @history(inputs, [])
}

fn resumes_at(points: [Size]) -> List<Interruption> {
  points.map(point => (Int(point), Saving.resume))
}

fn interruptions_of(point: Int, saving: Saving) -> List<Interruption> {
  earlier: List<Interruption> = match saving {
    :resume_after(points) => resumes_at(points)
    :resume_after_saves(points) => points.map(at => (Int(at), Saving.save_and_continue))
    else => []
  }

  earlier + [(point, saving)]
}

// The points where a script allows saving, when it's left alone.
fn Machine.allowed_points(self, script: [Int]) -> List<Size> {
  var state = State { place: 0, wear: 0 }, points = List<Size>()
  for point in 0..=script.size {
    if not @forbidden.has(state) { points.push(point) }
    input = script.get(point) else break
    place = @places[state.place]
    state = State { place: place.next[input], wear: place.wears_to[state.wear] }
  }

  points
}

// Of four places, any two that ever behave differently do so within three inputs.
const futures = List.filled_by(27, n => [n / 9, n / 3 % 3, n % 3])

// This is exact, since it tries all of those.
fn Machine.is_unsafe(self, script: [Int], point: Int, saving: Saving) -> Bool {
  interruptions = interruptions_of(point, saving)
  @allowed_points(script).has(Size(point))
    and interruptions.all(((at, _)) => at <= point)
    and futures.any(future => @differs(script[..point] + future, interruptions))
}

data Span { saving: Saving, first: Int, last: Int }

fn Machine.safe_points(self, script: [Int], spans: [Span]) -> List<Size> {
  @allowed_points(script).filter(point => not spans.any(span => span.first <= point <= span.last))
}

// Adds each longest run of unsafe points, unless it has no new one.
fn Machine.add_spans(self, edit spans: List<Span>, script: [Int], saving: Saving) {
  still_safe = @safe_points(script, spans)
  points = List.filled_by(script.size + 1, point => (point, @is_unsafe(script, point, saving)))
  for run in points.chunks_by(each => each.1) {
    if run[0].1 and run.any(each => still_safe.has(Size(each.0))) {
      spans.push(Span { saving, first: run[0].0, last: run[run.size - 1].0 })
    }
  }
}

// The first of every point, every second one, every fourth and so on that damages the script's run.
fn Machine.harmful_chain(self, script: [Int], points: [Size]) -> List<Size>? {
  for stride in [1, 2, 4, 8] {
    chain = points.filter(point => (points.find(point) else 0) % stride == 0)
    if @differs(script, resumes_at(chain)) { return chain }
  }

  none
}

fn expect_stretches(machine: Machine, script: [Int], repeats: Int, found: [Stretch<Int, Int>]) {
  var spans = List<Span>()
  machine.add_spans(edit spans, script, :resume)
  machine.add_spans(edit spans, script, :save_and_continue)
  machine.add_spans(edit spans, script, :resume_repeatedly(savecheck.Repeats(repeats)))
  machine.add_spans(edit spans, script, :save_repeatedly(savecheck.Repeats(repeats)))
  if machine.safe_points(script, spans).first() is some(point) {
    machine.add_spans(edit spans, script, :resume_after([point]))
  }

  // The package may cut a chain down to any of its resumes, as long as each one is needed.
  if machine.harmful_chain(script, machine.safe_points(script, spans)) is some(chain) {
    expect found.size > spans.size
    saving = found[spans.size].saving
    expect saving is :resume_after(earlier)
      and earlier.all(point => chain.has(point))
      and chain.any(last => machine.needs_each(script, earlier + [last]))

    machine.add_spans(edit spans, script, saving)
  }

  if machine.safe_points(script, spans).first() is some(point) {
    machine.add_spans(edit spans, script, :resume_after_saves([point]))
  }

  safe = machine.safe_points(script, spans)
  harms_next = safe.filter(point => {
    machine.allowed_points(script).first_where(later => later > point) is some(next)
      and safe.has(next)
      and machine.is_unsafe(script, next, :resume_after_saves([point]))
  })

  if harms_next is [point, ..] {
    machine.add_spans(edit spans, script, :resume_after_saves([point]))
  }

  expect found.map(each => Span { saving: each.saving, first: each.first, last: each.last })
    == spans
}

fn Machine.needs_each(self, script: [Int], points: List<Size>) -> Bool {
  points.is_sorted()
    and @differs(script, resumes_at(points))
    and not points.any(spare => @differs(script, resumes_at(points.filter(each => each != spare))))
}

fn expect_failures(machine: Machine, script: [Int], stretch: Stretch<Int, Int>) {
  expect stretch.opened_by == script[..stretch.first].last()
  expect stretch.closed_by == script[stretch.last..].first()
  delays = stretch.failures.map(failure => failure.difference.hidden_for)
  expect stretch.hidden_for().0 == delays.min() and stretch.hidden_for().1 == delays.max()

  for offset, failure in stretch.failures {
    trial = failure.trial
    expect trial.lead_in() == script[..stretch.first + offset]
    expect trial.saving == stretch.saving and failure.is_steady
    expect_first_difference(machine, trial, failure.difference)
    expect savecheck.replay(machine, trial) == failure.difference

    // It follows the script if that shows the damage, and otherwise has no input to spare.
    interruptions = interruptions_of(trial.save_point, trial.saving)
    continuation = trial.continuation()
    if machine.differs(script, interruptions) {
      expect script.starts_with(trial.inputs())
    } else {
      for spare in 0..continuation.size {
        shorter = trial.lead_in() + continuation[..spare] + continuation[spare + 1..]
        expect not machine.differs(shorter, interruptions)
      }
    }
  }
}

fn expect_first_difference(machine: Machine, trial: Trial<Int>, difference: Difference<Int>) {
  inputs = trial.lead_in() + trial.continuation()
  expected = machine.history(inputs, [])
  actual = machine.history(inputs, interruptions_of(trial.save_point, trial.saving))

  // It's in the result of the last input, or with no continuation, just after the interruption.
  at = if trial.continuation().is_empty() { expected.size - 1 } else { expected.size - 2 }
  expect expected[..at] == actual[..at] and expected[at] != actual[at]
  expect difference.expected == expected[at] and difference.actual == actual[at]
  expect difference.hidden_for == trial.continuation().size
}

// Returns the stretches, once they've been compared.
fn compare_with_model(
  machine: Machine,
  scripts: [List<Int>],
  repeats: Int,
) -> List<Stretch<Int, Int>> {
  options = Options { breadth: 27, depth: 3, repeats: savecheck.Repeats(repeats), confirmations: 1 }
  every_input: List<List<Int>> = [[2, 1, 0, 0, 1]]
  report = savecheck.check(machine, scripts, every_input, options)
  faster = Machine { ..machine, can_duplicate: true }
  expect savecheck.check(faster, scripts, every_input, options) == report
  expect report is :safe or (report is :unsafe(stretches) and not stretches.is_empty())

  found = report.stretches()
  expect found.map(stretch => stretch.script).is_sorted()
  for position, script in scripts {
    expect_stretches(machine, script, repeats, found.filter(each => each.script == position))
  }

  for stretch in found {
    expect_failures(machine, scripts[stretch.script], stretch)
    expect_blame(machine, scripts[stretch.script], stretch)
  }

  found
}

// An input is only said to open or close a stretch if the point beyond it was tried, and is safe.
fn expect_blame(machine: Machine, script: [Int], stretch: Stretch<Int, Int>) {
  text = "{savecheck.Report<Int, Int>.unsafe([stretch])}"
  safe = machine.allowed_points(script)
    .filter(point => not machine.is_unsafe(script, point, stretch.saving))
    .map(point => Int(point))

  expect text.contains("Opened by") == safe.has(stretch.first - 1)
  expect text.contains("closed by") == safe.has(stretch.last + 1)
}

test "reports agree with a slow model" (seed: Int, scripts: Scripts) {
  var rng = random.new(seed)
  for repeats in 2..=4 {
    plain_scripts = scripts.map(script => script.map(key => Int(key)))
    _ = compare_with_model(random_machine(edit rng), plain_scripts, repeats)
  }
}

test "reports agree with a slow model where some saves are forbidden" (
  seed: Int,
  scripts: Scripts,
) {
  sim.allow_panics(3)
  var rng = random.new(seed)
  plain_scripts = scripts.map(script => script.map(key => Int(key)))
  for repeats in 2..=4 {
    machine = strict_machine(edit rng)
    if machine.can_be_saved(plain_scripts) {
      _ = compare_with_model(machine, plain_scripts, repeats)
    } else {
      expect tasks.isolated(() => savecheck.check(machine, plain_scripts)) fails _
    }
  }
}

fn Machine.can_be_saved(self, scripts: [List<Int>]) -> Bool {
  scripts.any(script => not @allowed_points(script).is_empty())
}

// Neither a failure's inputs nor just its continuation show any damage with a save at this point.
fn expect_harmless_at(machine: Machine, script: [Int], trial: Trial<Int>, point: Int) {
  interruptions = interruptions_of(point, trial.saving)
  if point > script.size or interruptions.any(((at, _)) => not (0 <= at <= point)) { return }
  expect not machine.differs(script[..point] + trial.continuation(), interruptions)
  if trial.inputs().starts_with(script[..point]) {
    expect not machine.differs(trial.inputs(), interruptions)
  }
}

fn is_in(stretches: [Stretch<Int, Int>], point: Int) -> Bool {
  stretches.any(stretch => stretch.first <= point <= stretch.last)
}

// Beyond points that forbid saving, they may go on working, but then that point is reported too.
test "however little is tried, a stretch only ends where its own failures stop working" (
  seed: Int,
) {
  var rng = random.new(seed)
  for round in 0..20 {
    machine = if round < 10 { random_machine(edit rng) } else { strict_machine(edit rng) }
    script = List.filled_by(8, _ => rng.below(input_count))
    allowed = machine.allowed_points(script)
    if allowed.is_empty() { continue }
    continuation = List.filled_by(rng.below(4), _ => rng.below(input_count))
    options = Options { breadth: 0, confirmations: 1 }
    report = savecheck.check(machine, [script], [continuation], options)
    found = report.stretches()
    for stretch in found {
      trials = stretch.failures.map(failure => failure.trial)
      expect trials.all(trial => allowed.has(trial.save_point))
      before = allowed.last_where(point => point < stretch.first)
      after = allowed.first_where(point => point > stretch.last)
      if before is some(point) and (point == stretch.first - 1 or not is_in(found, point)) {
        expect_harmless_at(machine, script, trials[0], point)
      }

      if after is some(point) and (point == stretch.last + 1 or not is_in(found, point)) {
        expect_harmless_at(machine, script, trials[trials.size - 1], point)
      }
    }
  }
}

test "with more inputs than the breadth, a script that's unsafe alone is unsafe among others" (
  seed: Int,
) {
  var rng = random.new(seed)
  for _ in 0..20 {
    machine = random_machine(edit rng)
    var scripts = List.filled_by(3, _ => List.filled_by(rng.below(3), _ => rng.below(input_count)))
    scripts.insert(rng.below(4), below(input_count))
    given = List.filled_by(rng.below(2), _ => List.filled(1, rng.below(input_count)))
    options = Options { breadth: 1 + rng.below(2), depth: 3, seed, confirmations: 1 }
    together = savecheck.check(machine, scripts, given, options).stretches()
    for position, script in scripts {
      if savecheck.check(machine, [script], given, options) is :safe { continue }
      expect together.any(stretch => stretch.script == position)
    }
  }
}

// A model shows nothing about the cases that its machines never reach.
test "the random machines fail in every way" {
  var rng = random.new(1), found = List<Stretch<Int, Int>>()
  for _ in 0..200 {
    script = List.filled_by(8, _ => rng.below(input_count))
    found.append(compare_with_model(random_machine(edit rng), [script], 2))
  }

  for saving in [Saving.resume, :save_and_continue, :resume_repeatedly(2), :save_repeatedly(2)] {
    expect found.any(stretch => stretch.saving == saving)
  }

  expect found.any(stretch => stretch.saving is :resume_after_saves([at]) and at < stretch.first)

  for earlier in 1..=3 {
    expect found.any(stretch => {
      stretch.saving is :resume_after(points)
        and points.size == earlier
        and points[earlier - 1] < stretch.first < stretch.last < 8
    })
  }

  differences = found.flat_map(stretch => stretch.failures).map(failure => failure.difference)
  expect differences.any(difference => difference.actual is :save_failed(_))
  expect differences.any(difference => difference.actual is :restore_failed(_))
  expect differences.any(difference => difference.actual is :step_failed(_, _))
  expect differences.any(difference => difference.hidden_for >= 3)
}

test "the machines that forbid some saves have failures beside those points" {
  var rng = random.new(3), past_forbidden = List<Saving>()
  for _ in 0..300 {
    machine = strict_machine(edit rng)
    script = List.filled_by(8, _ => rng.below(input_count))
    allowed = machine.allowed_points(script)
    if allowed.is_empty() { continue }
    for stretch in compare_with_model(machine, [script], 2) {
      if stretch.first > 0 and not allowed.has(stretch.first - 1) {
        past_forbidden.push(stretch.saving)
      }
    }
  }

  for saving in [Saving.resume, :save_and_continue, :resume_repeatedly(2), :save_repeatedly(2)] {
    expect past_forbidden.has(saving)
  }

  expect past_forbidden.any(saving => saving is :resume_after(_))
  expect past_forbidden.any(saving => saving is :resume_after_saves(_))
}

// The model of a diagnosis. It doesn't say which cuts are made, since their order is free.

// Every trial that one cut leaves, if that removes one input at most.
fn Machine.single_cuts(self, trial: Trial<Int>) -> List<Trial<Int>> {
  (lead_in, continuation, saving) = (trial.lead_in(), trial.continuation(), trial.saving)
  earlier = saving.earlier_points()
  var cuts = List<Trial<Int>>()
  for at in 0..lead_in.size {
    moved = earlier.map(point => if point > at { Size(point - 1) } else { point })
    cuts.push(Trial.new(without(lead_in, at), continuation, with_points(saving, moved)))
  }

  for at in 0..continuation.size {
    cuts.push(Trial.new(lead_in, without(continuation, at), saving))
  }

  if lead_in.last() is some(last) and earlier.all(point => point < lead_in.size) {
    cuts.push(Trial.new(lead_in[..lead_in.size - 1], [last] + continuation, saving))
  }

  if @allowed_points(lead_in).last_where(point => point < lead_in.size) is some(nearest)
      and earlier.all(point => point <= nearest) {
    cuts.push(Trial.new(lead_in[..nearest], lead_in[nearest..] + continuation, saving))
  }

  for at in 0..earlier.size {
    fewer = if earlier.size == 1 {
      Saving.resume
    } else {
      with_points(saving, without(earlier, at))
    }

    cuts.push(Trial.new(lead_in, continuation, fewer))
  }

  if saving != :resume { cuts.push(Trial.new(lead_in, continuation)) }
  cuts
}

fn without<Item: Owned + Copy>(items: [Item], at: Int) -> List<Item> {
  items[..at] + items[at + 1..]
}

fn below(count: Int) -> List<Int> { List.filled_by(count, number => number) }

fn with_points(saving: Saving, points: List<Size>) -> Saving {
  match saving {
    :resume_after(_) => :resume_after(points)
    :resume_after_saves(_) => :resume_after_saves(points)
    else => saving
  }
}

// Whether a trial's run differs before its last save, however briefly.
fn Machine.differs_too_soon(self, trial: Trial<Int>) -> Bool {
  interruptions = interruptions_of(trial.save_point, trial.saving)
  below(interruptions.size).any(next => {
    @differs(trial.lead_in()[..interruptions[next].0], interruptions[..next])
  })
}

fn Machine.can_keep(self, trial: Trial<Int>) -> Bool {
  @differs(trial.inputs(), interruptions_of(trial.save_point, trial.saving))
    and not @differs_too_soon(trial)
}

fn is_left_of(part: [Int], whole: [Int]) -> Bool {
  var matched = 0
  for input in whole {
    if part.get(matched) == input { matched += 1 }
  }

  matched == part.size
}

// Returns the causes, once they've been compared.
fn compare_diagnosis(machine: Machine, scripts: [List<Int>]) -> List<Cause<Int, Int>> {
  options = Options { breadth: 27, depth: 3, repeats: 2, confirmations: 1 }
  diagnosis = savecheck.diagnose(machine, scripts, options: options)
  expect diagnosis.report == savecheck.check(machine, scripts, options: options)
  causes = diagnosis.causes

  // Scripts may be alike, and so have failures that are, but those come down to the same cause.
  failures = diagnosis.report.failures()
  expect causes.sum(cause => cause.failures.size) == failures.size
  expect failures.all(failure => causes.count(cause => cause.failures.has(failure)) == 1)

  for cause in causes {
    trial = cause.trial
    expect cause.is_steady and savecheck.replay(machine, trial) == cause.difference
    expect_first_difference(machine, trial, cause.difference)
    expect machine.can_keep(trial)
      and not machine.single_cuts(trial).any(cut => machine.can_keep(cut))
    expect causes.count(each => {
      each.trial.lead_in() == trial.lead_in() and each.trial.saving == trial.saving
    }) == 1

    expect cause.failures == failures.filter(failure => cause.failures.has(failure))
    expect cause.failures.all(failure => is_left_of(trial.lead_in(), failure.trial.lead_in()))
    expect cause.failures.any(failure => is_left_of(trial.inputs(), failure.trial.inputs()))
    expect_places(scripts, diagnosis.report.stretches(), cause)
  }

  ranks = causes.map(cause => (-cause.point_count(), failures.find(cause.failures[0]) else -1))
  expect ranks.is_sorted()

  unsafe_points = below(scripts.size).sum(script => {
    below(scripts[script].size + 1).count(point => {
      diagnosis.report.stretches()
        .any(each => { each.script == script and each.first <= point <= each.last })
    })
  })

  expect causes.is_empty() or "{diagnosis}".starts_with("Saving is unsafe at {unsafe_points} point")
  causes
}

fn expect_places(scripts: [List<Int>], stretches: [Stretch<Int, Int>], cause: Cause<Int, Int>) {
  var places = List<(Int, Int, Int)>()
  for position, script in scripts {
    own = stretches.filter(each => each.script == position).flat_map(each => each.failures)
    points = List.filled_by(script.size + 1, point => {
      (point, own.any(each => each.trial.save_point == point and cause.failures.has(each)))
    })

    for run in points.chunks_by(each => each.1) {
      if run[0].1 { places.push((position, run[0].0, run[run.size - 1].0)) }
    }
  }

  expect cause.places.map(each => (Int(each.script), Int(each.first), Int(each.last))) == places
  expect cause.point_count() == places.sum(((_, first, last)) => last - first + 1)
}

test "diagnoses agree with a slow model" (seed: Int, scripts: Scripts, can_duplicate: Bool) {
  var rng = random.new(seed)
  for _ in 0..3 {
    machine = Machine { ..random_machine(edit rng), can_duplicate }
    _ = compare_diagnosis(machine, scripts.map(script => script.map(key => Int(key))))
  }
}

test "diagnoses agree with a slow model where some saves are forbidden" (
  seed: Int,
  scripts: Scripts,
  can_duplicate: Bool,
) {
  var rng = random.new(seed)
  plain_scripts = scripts.map(script => script.map(key => Int(key)))
  for _ in 0..3 {
    machine = Machine { ..strict_machine(edit rng), can_duplicate }
    if machine.can_be_saved(plain_scripts) { _ = compare_diagnosis(machine, plain_scripts) }
  }
}

test "the random machines need every kind of cut, and have cuts that differ too soon" {
  var rng = random.new(2), found = List<Cause<Int, Int>>(), too_soon = 0
  for _ in 0..300 {
    machine = random_machine(edit rng)
    causes = compare_diagnosis(machine, [List.filled_by(8, _ => rng.below(input_count))])
    too_soon += causes.count(cause => {
      machine.single_cuts(cause.trial).any(cut => machine.differs_too_soon(cut))
    })

    found.append(causes)
  }

  expect too_soon > 0
  changes = found.flat_map(cause => cause.failures.map(failure => (failure.trial, cause.trial)))
  expect changes.any(((was, now)) => was.saving is :resume_repeatedly(_) and now.saving == :resume)
  expect changes.any(((was, now)) => was.continuation().size < now.continuation().size)
  expect changes.any(((was, now)) => {
    was.saving.earlier_points().size > now.saving.earlier_points().size > 0
  })
}

// Each input leads on to the next place, until the last, and a restore goes back to the first. So
// few inputs can be removed, and the save has to move.
test "machines that forget a clock need cuts across the points that forbid saving" {
  var rng = random.new(4), crossings = 0
  for _ in 0..300 {
    var machine = strict_machine(edit rng)
    for at, edit place in machine.places {
      place.next = List.filled(input_count, min(at + 1, place_count - 1))
    }

    for _, edit handling in machine.handling { handling.restores_as = State { place: 0, wear: 0 } }

    script = List.filled_by(8, _ => rng.below(input_count))
    if not machine.can_be_saved([script]) { continue }
    for cause in compare_diagnosis(machine, [script]) {
      trial = cause.trial
      if machine.allowed_points(trial.inputs()).has(trial.save_point + 1) { continue }
      crossings += cause.failures.count(failure => {
        failure.trial.saving == :resume
          and failure.trial.continuation().size + 2 <= trial.continuation().size
      })
    }
  }

  expect crossings > 0
}
