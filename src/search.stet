// Looks for a failure at each point of each script.

import ./buildup
import ./computations { Computation }
import ./confirming { Suspect }
import ./continuations { Batch }
import ./controls { Disagreement, is_with_itself }
import ./findings { Failure, Stretch }
import ./flukes { Flukes, extra_effort }
import ./forks { Fork }
import ./meaning { is_plain, started }
import ./options { Count, Options }
import ./reports { Report }
import ./runs { Difference, Outcome, Shortcut }
import ./savings { Saving }
import ./shrinking
import ./surveys { Survey }
import ./trials { Trial, plan_of }

// A check that's over, with the runs that it keeps in order to notice an outside change.
pub type Checked<C: Computation> {
  pub report: Report<C.Input, C.Observation>,
  ends: List<Fork<C>>,
  searches: List<Search<C>>,
}

// Whether its report's failures are real, and all that it has kept is what those runs show.
pub spec fn Checked.is_sound(self, computation: C) -> Bool {
  is_plain(computation)
    and (every stretch in @report.stretches() { findings.is_real(computation, stretch) })
    and (every fork in @ends { fork.is_true(computation) })
    and every search in @searches {
      identical(search.computation, computation) and search.is_sound()
    }
}

pub fn check<C: Computation>(
  computation: C,
  scripts: [List<C.Input>],
  given: [List<C.Input>],
  options: Options,
) -> Checked<C> fails Disagreement<C.Input, C.Observation> {
  claim if is_plain(computation) and succeeds {
    every stretch in result.report.stretches() {
      stretch.script < scripts.size
        and findings.is_true(computation, scripts[stretch.script], stretch)
    }
  }

  claim if is_plain(computation) and succeeds {
    every position, script in scripts {
      every point in 0..=script.size {
        if meaning.script_shows_loss(computation, script, point, options.repeats) {
          any stretch in result.report.stretches() {
            stretch.script == position and stretch.first <= point <= stretch.last
          }
        }
      }
    }
  }

  claim if is_plain(computation) and succeeds { result.is_sound(computation) }
  claim if succeeds { result.report is not :nondeterministic(_) }
  claim if is_plain(computation) and fails found { is_with_itself(found) }

  var searches = prepare(computation, scripts, given, options)
  ends = forks_at_ends(computation, searches)
  for done, edit search in searches {
    invariant searches.size == scripts.size and every position, each in searches {
      each.position == position
        and identical(each.script[..], scripts[position])
        and identical(each.computation, computation)
        and each.options == options
        and if is_plain(computation) {
          each.is_sound() and (position >= done or each.has_missed_nothing())
        }
    }

    search.run()
  }

  checked = Checked { report: report_of(searches), ends, searches }
  checked.rerun(computation)
  checked
}

// Returns a search for each script, which hasn't been run yet.
fn prepare<C: Computation>(
  computation: C,
  scripts: [List<C.Input>],
  given: [List<C.Input>],
  options: Options,
) -> List<Search<C>> fails Disagreement<C.Input, C.Observation> {
  from computation
  claim if succeeds {
    result.size == scripts.size and every position, each in result {
      each.position == position
        and identical(each.script[..], scripts[position])
        and identical(each.computation, computation)
        and each.options == options
        and if is_plain(computation) { each.is_sound() }
    }
  }

  claim if is_plain(computation) and fails found { is_with_itself(found) }

  batches = continuations.for_each_script(scripts, given, options)
  var searches = List<Search<C>>()
  for position, script in scripts {
    searches.push(Search {
      computation,
      options,
      batches: batches[position],
      position,
      script: Frozen.of(copy script),
      survey: surveys.make(computation, script),
    })
  }

  if not searches.any(search => search.survey.is_allowed.has(true)) {
    panic("no point allows saving, in any script, so nothing would be checked")
  }

  searches
}

// Runs that agree when they're made together may still depend on a slow clock, or on something that
// the search left behind. The scripts come last, since a fork isn't observed on its way there.
pub fn Checked.rerun(self, computation: C) fails Disagreement<C.Input, C.Observation> {
  claim if @is_sound(computation) and fails found { is_with_itself(found) }

  for fork in @ends { fork.rerun(computation) }
  for search in @searches {
    for fork in search.reported_forks { fork.rerun(computation) }
  }

  for search in @searches { search.survey.rerun(computation, search.script) }
}

// Whether a script's interrupted runs have been seen to vary.
pub fn Checked.has_varied(self, script: Size) -> Bool { @searches[script].has_varied }

// The number of replays that a script's failures and causes have to repeat in, to be steady.
pub fn Checked.replays_due(self, script: Size) -> Count { @searches[script].replays_due() }

// The nearest earlier point of a script that allows saving.
pub fn Checked.allowed_before(self, script: Size, point: Size) -> Size? {
  @searches[script].survey.allowed_before(point)
}

// Goes on with the check, as if it had seen these scripts' interrupted runs vary.
pub fn Checked.note_variation(edit self, computation: C, scripts: [Size])
    fails Disagreement<C.Input, C.Observation> {
  claim if (old self).is_sound(computation) and succeeds { @is_sound(computation) }
  claim if succeeds { @report is not :nondeterministic(_) }
  claim if (old self).is_sound(computation) and fails found { is_with_itself(found) }

  for edit search in @searches {
    if search.has_varied or not scripts.has(search.position) { continue }
    search.has_varied = true
    search.look_harder()
  }

  @report = report_of(@searches)
  @rerun(computation)
}

fn report_of<C: Computation>(searches: [Search<C>]) -> Report<C.Input, C.Observation> {
  claim identical(result.stretches(), searches.flat_map(search => search.stretches))
  claim result is not :nondeterministic(_)

  stretches = searches.flat_map(search => search.stretches)
  if not stretches.is_empty() { return :unsafe(stretches) }
  for search in searches {
    if search.last_fluke is some((trial, difference)) { return :inconclusive(trial, difference) }
  }

  :safe
}

// Runs every continuation from each script's first and last points. All have the same first one,
// so the continuations that they share are only run from there once.
fn forks_at_ends<C: Computation>(computation: C, searches: [Search<C>]) -> List<Fork<C>> {
  spec is_ready = every each in searches {
    identical(each.computation, computation) and each.is_ready()
  }

  claim if is_ready and succeeds {
    every fork in result { fork.is_true(computation) }
  }

  claim if is_ready and fails found { is_with_itself(found) }

  var ends = List<Fork<C>>()
  for position, Search { script, survey, batches, .. } in searches {
    points: List<Size> = if script.is_empty() { [0] } else { [0, script.size] }
    for point in points {
      for batch in batches {
        if batch.is_shared and point == 0 and position > 0 { continue }
        ends.push(forks.make(computation, script, survey.baseline, point, batch.continuations))
      }
    }
  }

  ends
}

// The search of one script.
type Search<C: Computation> {
  computation: read C,
  options: Options,
  batches: List<Batch<C.Input>>,
  position: Size,
  script: Frozen<List<C.Input>>,
  survey: Survey<C>,
  stretches: List<Stretch<C.Input, C.Observation>> = [],

  // The uninterrupted runs of failures that leave the script. Each waits under its save point until
  // it's known whether its stretch is reported, and a shorter failure there takes its place.
  pending_forks: Map<Size, Fork<C>> = Map(),
  reported_forks: List<Fork<C>> = [],

  flukes: Flukes = Flukes.new(),

  // The report gives this if no stretch is found.
  last_fluke: (Trial<C.Input>, Difference<C.Observation>)? = none,

  // Whether interrupted runs have been seen to vary, so that finding nothing may just be luck.
  has_varied: Bool = false,

  // Failures that were confirmed earlier, and that luck mightn't show again.
  known: List<Failure<C.Input, C.Observation>> = [],
}

// These mustn't become claims on the type. Users would then have to prove them for their own
// computations, which can't be done for one that has effects.
spec fn Search.is_ready(self) -> Bool {
  is_plain(@computation) and @survey.is_true(@computation, @script)
}

// Whether it's ready, and all that it has found or kept for later is so.
spec fn Search.is_sound(self) -> Bool {
  @is_ready() and @are_stretches_true() and @are_known_true() and @are_forks_true()
}

spec fn Search.are_stretches_true(self) -> Bool {
  every stretch in @stretches {
    stretch.script == @position and findings.is_true(@computation, @script, stretch)
  }
}

spec fn Search.are_known_true(self) -> Bool {
  every failure in @known {
    findings.is_finding(
      @computation, @script, failure.trial.save_point, failure.trial.saving, failure,
    )
  }
}

spec fn Search.are_forks_true(self) -> Bool {
  (every _, fork in @pending_forks { fork.is_true(@computation) })
    and every fork in @reported_forks { fork.is_true(@computation) }
}

// Whether two trials are interrupted in the same way, after the same inputs.
spec fn saves_alike<Input: Owned + Copy>(a: Trial<Input>, b: Trial<Input>) -> Bool {
  identical(a.lead_in(), b.lead_in()) and a.saving == b.saving
}

spec fn Search.has_missed_nothing(self) -> Bool {
  every point in 0..=@script.size {
    if meaning.script_shows_loss(@computation, @script, point, @options.repeats) {
      findings.is_covered(@stretches, point)
    }
  }
}

spec fn Search.still_covers(self, earlier: [Stretch<C.Input, C.Observation>]) -> Bool {
  every point: Int {
    if findings.is_covered(earlier, point) { findings.is_covered(@stretches, point) }
  }
}

fn Search.run(edit self) {
  claim if (old self).is_sound() and succeeds { @is_sound() }
  claim if (old self).is_sound() and succeeds { @has_missed_nothing() }
  claim if (old self).is_sound() and fails found { is_with_itself(found) }

  @try_savings()
  if @has_varied { @look_harder() }
}

// Each search makes its stretches anew, from what it finds and what the last one reported. So
// scraps join up, and a point that turns out to be unsafe in a simple way isn't blamed on another.
fn Search.look_harder(edit self) {
  claim if (old self).is_sound() and succeeds { @is_sound() }
  claim if (old self).is_sound() and (old self).has_missed_nothing() and succeeds {
    @has_missed_nothing()
  }

  claim if (old self).is_sound() and fails found { is_with_itself(found) }

  for _ in 0..extra_effort {
    invariant if (old self).is_sound() { @is_sound() }
    invariant if (old self).is_sound() and (old self).has_missed_nothing() { @has_missed_nothing() }

    if @is_never_safe_to_resume() { break }
    @known = @stretches.flat_map(stretch => stretch.failures)
    @stretches = []
    @try_savings()
  }

  @confirm_steadiness()
}

// A failure's first few replays may all have agreed by luck.
fn Search.confirm_steadiness(edit self) {
  claim if (old self).is_sound() and succeeds { identical(self, old self) }
  claim if (old self).is_sound() and fails found { is_with_itself(found) }

  for index in 0..@stretches.size {
    invariant if (old self).is_sound() { identical(self, old self) }

    for at in 0..@stretches[index].failures.size {
      failure = @stretches[index].failures[at]
      if failure.is_steady and not @always_repeats(failure) {
        @stretches[index].failures[at].is_steady = false
      }
    }
  }
}

fn Search.replays_due(self) -> Count {
  if @has_varied { extra_effort * @options.confirmations } else { @options.confirmations }
}

fn Search.always_repeats(self, failure: Failure<C.Input, C.Observation>) -> Bool {
  spec is_real = @is_ready()
    and findings.is_on(failure.trial, @script)
    and meaning.first_differs_at_end(@computation, plan_of(failure.trial), failure.difference)
  claim if is_real and succeeds { result }
  claim if is_real and fails found { is_with_itself(found) }

  Failure { trial, difference, .. } = failure
  uninterrupted = runs.outcomes(@computation, @computation.start(), trial.inputs())
  suspect = Suspect<C> { trial, difference, uninterrupted }
  suspect.confirm(@computation, @survey, :recheck, @replays_due()) == :steady
}

// If so, no more searching can change the stretches.
fn Search.is_never_safe_to_resume(self) -> Bool {
  @safe_points().is_empty() and @stretches.all(stretch => stretch.saving == :resume)
}

// Tries each way of saving, simplest first.
fn Search.try_savings(edit self) {
  claim if (old self).is_sound() and succeeds { @is_sound() }
  claim if (old self).is_sound() and succeeds { @has_missed_nothing() }
  claim if (old self).is_sound() and fails found { is_with_itself(found) }

  @add_stretches(:resume)
  @add_stretches(:save_and_continue)
  @add_stretches(:resume_repeatedly(@options.repeats))
  @add_stretches(:save_repeatedly(@options.repeats))
  @try_sessions()
  @retry_known(saving => saving is :resume_after(_))
  @try_autosaves()
  @retry_known(saving => saving is :resume_after_saves(_))
}

// Which earlier points are tried depends on luck too, so this search may have passed over those of
// a known failure. It still counts, unless one of them has turned out to be unsafe by itself.
fn Search.retry_known(edit self, is_due: fn(Saving) -> Bool) {
  claim if (old self).is_sound() and succeeds { @is_sound() }
  claim @still_covers(old @stretches)
  claim if (old self).is_sound() and fails found { is_with_itself(found) }

  for trial in @known.map(failure => failure.trial) {
    if is_due(trial.saving)
        and @is_safe(trial.save_point)
        and trial.saving.earlier_points().all(point => @is_safe(point)) {
      @add_stretches(trial.saving)
    }
  }
}

// Earlier resumes are only made at safe points, or a later save would get the blame for them.
fn Search.try_sessions(edit self) {
  claim if (old self).is_sound() and succeeds { @is_sound() }
  claim @still_covers(old @stretches)
  claim if (old self).is_sound() and fails found { is_with_itself(found) }

  if @safe_points().first() is some(point) { @add_stretches(:resume_after([point])) }

  // A fluke leaves a chain of resumes that does no harm.
  for _ in 0..flukes.tries {
    (trial, difference) = buildup.find(@computation, @script, @survey, @safe_points()) else return

    // A plain resume has passed at that point already, so its difference is one that doesn't
    // repeat.
    if trial.saving != :resume { @add_stretches(trial.saving) }
    if not @is_safe(trial.save_point) { return }
    @note_fluke(trial, difference)
  }
}

// Resumes runs that carried on from an earlier save, which is also only made at a safe point.
fn Search.try_autosaves(edit self) {
  claim if (old self).is_sound() and succeeds { @is_sound() }
  claim @still_covers(old @stretches)
  claim if (old self).is_sound() and fails found { is_with_itself(found) }

  if @safe_points().first() is some(point) { @add_stretches(:resume_after_saves([point])) }

  // An input that fails to set a dirty flag only does harm if no other has set it since the last
  // save, so each input is also tried between the nearest saves on either side. Following one up
  // takes a whole search, so only the first is.
  for point in @safe_points() {
    next = @next_allowed(point) else break
    if not @is_safe(next) { continue }
    saving = Saving.resume_after_saves([point])
    if @failure_at(next, saving) is some(failure) {
      @known.push(failure)
      @add_stretches(saving)
      return
    }
  }
}

// What one save loses, repeated ones lose too, so a stretch is left out if all of its points have
// been reported already.
fn Search.add_stretches(edit self, saving: Saving) {
  claim if (old self).is_sound() and succeeds { @is_sound() }
  claim @still_covers(old @stretches)
  claim if (old self).is_sound() and succeeds {
    every point in 0..=@script.size {
      if meaning.script_shows_damage(@computation, @script, point, saving) {
        findings.is_covered(@stretches, point)
      }
    }
  }

  claim if (old self).is_sound() and fails found { is_with_itself(found) }

  by_point = @failures_by_point(saving)
  found = findings.stretches(@position, @script, @survey.is_allowed, saving, by_point)
  for done, stretch in found {
    invariant if (old self).is_sound() { @is_sound() }
    invariant every point: Int {
      if findings.is_covered(old @stretches, point)
          or ((old self).is_sound() and findings.is_covered(found[..done], point)) {
        findings.is_covered(@stretches, point)
      }
    }

    prove every point in stretch.first..=stretch.last {
      if (old self).is_sound() {
        stretch.failures[point - stretch.first].trial.save_point == point
      }
    }

    if stretch.failures.any(failure => @is_safe(failure.trial.save_point)) {
      @stretches.push(stretch)
      for point in stretch.first..=stretch.last {
        if @pending_forks.swap_remove(point) is some(fork) { @reported_forks.push(fork) }
      }
    }
  }

  @pending_forks.clear()
}

// A point that doesn't allow saving is neither safe nor unsafe.
fn Search.is_safe(self, point: Size) -> Bool {
  @survey.is_allowed[point] and not findings.covers(@stretches, point)
}

fn Search.safe_points(self) -> List<Size> {
  List.filled_by(@survey.baseline.size, point => Size(point)).filter(point => @is_safe(point))
}

// The first later point that allows saving.
fn Search.next_allowed(self, point: Size) -> Size? {
  point + 1 + try @survey.is_allowed[point + 1..].find(true)
}

// What shows the damage at one point is tried at the points beside it too. Otherwise a stretch
// would end where its damage gets hard to find, and the wrong input would be named.
fn Search.failures_by_point(edit self, saving: Saving) -> List<Failure<C.Input, C.Observation>?> {
  claim if (old self).is_sound() and succeeds {
    @is_sound() and result.size == @script.size + 1 and @are_findings(result, saving)
  }

  claim if (old self).is_sound() and fails found { is_with_itself(found) }

  var by_point = List<Failure<C.Input, C.Observation>?>()
  for point in 0..=@script.size {
    is_tried = point >= saving.first_point() and @survey.is_allowed[point]
    by_point.push(if is_tried { @failure_at(point, saving) } else { none })
  }

  for point in 0..@script.size {
    if by_point[point] is some(before)
        and @next_allowed(point) is some(next)
        and by_point[next] is none {
      by_point[next] = @failure_after(before.trial.continuation(), point, next, saving)
    }
  }

  for point in reverse saving.first_point()..@script.size {
    invariant if (old self).is_sound() { @is_sound() and @are_findings(by_point, saving) }

    if @survey.is_allowed[point]
        and by_point[point] is none
        and @next_allowed(point) is some(next)
        and by_point[next] is some(after) {
      by_point[point] = @failure_before(after.trial, point)
    }
  }

  by_point
}

spec fn Search.are_findings(
  self,
  by_point: [Failure<C.Input, C.Observation>?],
  saving: Saving,
) -> Bool {
  every point, found in by_point {
    findings.is_finding(@computation, @script, point, saving, found)
  }
}

fn Search.failure_at(edit self, point: Size, saving: Saving) -> Failure<C.Input, C.Observation>? {
  require @survey.is_allowed[point]
  claim if (old self).is_sound() and succeeds {
    @is_sound() and findings.is_finding(@computation, @script, point, saving, result)
  }

  claim if (old self).is_sound() and fails found { is_with_itself(found) }

  for failure in @known {
    if failure.trial.save_point == point and failure.trial.saving == saving { return failure }
  }

  scripted = trials.along(@script, point, saving)
  proof if (old self).is_sound() {
    meaning.history_from(@computation, plan_of(scripted), @script, @survey.baseline)
  }

  for tried in 0..flukes.tries {
    invariant if (old self).is_sound() { tried == 0 }

    suspect = @compare(scripted, @survey.baseline[point..]) else break
    if @confirm(suspect) is some(failure) { return failure }
  }

  shortcut = runs.shortcut_to(@computation, scripted, @survey)
  for batch in copy @batches {
    for continuation in batch.continuations {
      failure = @failure_of(trials.continued_by(scripted, continuation), shortcut) else continue
      return @shorten(failure, shortcut)
    }
  }

  none
}

// Tries the continuation that failed at an earlier point. If that began by following the script,
// then what's left of it is tried too, since it may only work at just the right moment.
fn Search.failure_after(
  edit self,
  continuation: [C.Input],
  earlier: Size,
  point: Size,
  saving: Saving,
) -> Failure<C.Input, C.Observation>? {
  require @survey.is_allowed[point]
  claim if (old self).is_sound() and succeeds { @is_sound() }
  claim if (old self).is_sound() and succeeds and result is not none {
    findings.is_finding(@computation, @script, point, saving, result)
  }

  claim if (old self).is_sound() and fails found { is_with_itself(found) }

  scripted = trials.along(@script, point, saving)
  if @failure_of(trials.continued_by(scripted, continuation)) is some(failure) { return failure }
  if not continuation.starts_with(@script[earlier..point]) { return none }
  @failure_of(trials.continued_by(scripted, continuation[point - earlier..]))
}

// Tries a failure's run with its save at an earlier point. The inputs in between may cover up the
// damage, so the continuation is tried without them too.
fn Search.failure_before(
  edit self,
  later: Trial<C.Input>,
  point: Size,
) -> Failure<C.Input, C.Observation>? {
  sooner = trials.saved_sooner(later, later.save_point - point)
  @failure_of(sooner) else @failure_of(trials.continued_by(sooner, later.continuation()))
}

// Makes a trial that leaves the script, and confirms any difference.
fn Search.failure_of(
  edit self,
  trial: Trial<C.Input>,
  shortcut: Shortcut<C> = Shortcut {},
) -> Failure<C.Input, C.Observation>? {
  spec can_try = (old self).can_try(trial, shortcut)
  claim if can_try and succeeds { @is_sound() }
  claim if can_try and succeeds and result is some(failure) { @is_failure_like(failure, trial) }
  claim if can_try and fails found { is_with_itself(found) }

  for tried in 0..flukes.tries {
    invariant if can_try { tried == 0 and @can_try(trial, shortcut) }

    // A second try is from the start, since the fluke may be in the shortcut's state.
    suspect = try if tried == 0 { @attempt(trial, shortcut) } else { @attempt(trial, Shortcut {}) }
    if @confirm(suspect) is some(failure) { return failure }
  }

  none
}

// Whether it's a real failure, with the same interruption as the trial.
spec fn Search.is_failure_like(
  self,
  failure: Failure<C.Input, C.Observation>,
  trial: Trial<C.Input>,
) -> Bool {
  meaning.first_differs_at_end(@computation, plan_of(failure.trial), failure.difference)
    and failure.is_steady
    and saves_alike(failure.trial, trial)
}

// Drops the inputs that the continuation doesn't need, so that its length says how long the damage
// hides, and not how long a random mix wandered.
fn Search.shorten(
  edit self,
  failure: Failure<C.Input, C.Observation>,
  shortcut: Shortcut<C>,
) -> Failure<C.Input, C.Observation> {
  spec can_try = (old self).can_try(failure.trial, shortcut)
    and (old self).is_failure_like(failure, failure.trial)
  claim if can_try and succeeds { @is_sound() and @is_failure_like(result, failure.trial) }
  claim if can_try and fails found { is_with_itself(found) }

  var shortest = failure
  _ = shrinking.shrink(failure.trial.continuation(), inputs => {
    invariant if can_try {
      @can_try(failure.trial, shortcut) and @is_failure_like(shortest, failure.trial)
    }

    shortest = @failure_of(trials.continued_by(failure.trial, inputs), shortcut) else return false
    true
  })

  shortest
}

spec fn Search.can_try(self, trial: Trial<C.Input>, shortcut: Shortcut<C>) -> Bool {
  @is_sound() and findings.is_on(trial, @script) and shortcut.fits(@computation, trial)
}

// Makes both runs of a trial that leaves the script.
fn Search.attempt(self, trial: Trial<C.Input>, shortcut: Shortcut<C>) -> Suspect<C>? {
  claim if @can_try(trial, shortcut) and succeeds and result is some(suspect) {
    suspect.is_real(@computation) and saves_alike(suspect.trial, trial)
  }

  claim if @can_try(trial, shortcut) and fails found { is_with_itself(found) }

  kept = runs.duplicate(@computation, shortcut.uninterrupted)
  state = take kept else controls.reach(@computation, trial.lead_in(), @survey.baseline)
  expected = runs.outcomes(@computation, state, trial.continuation())
  controls.check_arrival(trial.lead_in(), @survey.baseline, expected[0])
  @compare(trial, expected, shortcut)
}

// Makes a trial's interrupted run. `expected` has an uninterrupted one's outcomes from the save
// point on.
fn Search.compare(
  self,
  trial: Trial<C.Input>,
  expected: [Outcome<C.Observation>],
  shortcut: Shortcut<C> = Shortcut {},
) -> Suspect<C>? {
  claim if @can_try(trial, shortcut)
      and succeeds
      and meaning.is_expected(@computation, plan_of(trial), expected) {
    if result is some(suspect) {
      suspect.is_real(@computation) and saves_alike(suspect.trial, trial)
    } else {
      meaning.is_verdict(@computation, plan_of(trial), none)
    }
  }

  claim if @can_try(trial, shortcut)
      and meaning.is_expected(@computation, plan_of(trial), expected)
      and fails found {
    is_with_itself(found)
  }

  difference = try runs.play_trial(@computation, trial, @survey, expected, shortcut)
  count = difference.hidden_for
  short = trials.cut_short(trial, count)
  before = @survey.baseline[..trial.save_point + 1]
  proof if @can_try(trial, shortcut)
      and meaning.is_expected(@computation, plan_of(trial), expected) {
    meaning.history_joined(@computation, plan_of(short), before, expected[1..count + 1])
  }

  Suspect { trial: short, difference, uninterrupted: before + expected[1..count + 1] }
}

// Blames a difference on saving, unless it's a fluke.
fn Search.confirm(edit self, suspect: Suspect<C>) -> Failure<C.Input, C.Observation>? {
  spec is_real = (old self).is_sound()
    and findings.is_on(suspect.trial, old @script)
    and suspect.is_real(old @computation)
  claim if succeeds and result is some(failure) {
    identical(failure.trial, suspect.trial) and identical(failure.difference, suspect.difference)
  }

  claim if is_real and succeeds {
    @is_sound() and result is some(failure) and failure.is_steady
  }

  claim if is_real and fails found { is_with_itself(found) }

  Suspect { trial, difference, uninterrupted } = suspect
  rounds = if @has_varied { extra_effort } else { 1 }
  verdict = suspect.confirm(@computation, @survey, :sighting, @options.confirmations, rounds)
  if verdict == :fluke {
    @note_fluke(trial, difference)
    return none
  }

  is_steady = verdict == :steady
  if not is_steady { @has_varied = true }
  if not trial.detour.is_empty() {
    @pending_forks[trial.save_point] = forks.of_trial(@computation, trial, uninterrupted)
  }

  Failure { trial, difference, is_steady }
}

fn Search.note_fluke(
  edit self,
  take trial: Trial<C.Input>,
  take difference: Difference<C.Observation>,
) {
  @last_fluke = (trial, difference)
  @flukes.note()
  if @flukes.show_variation() { @has_varied = true }
}
