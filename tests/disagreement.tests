// If two uninterrupted runs show different things, that's reported, and no save point is blamed.
import savecheck { Computation, Disagreement, Options, Saving, Trial }
import ./support/glitches { Gauge, Glitches, Plan, faulty_look, scripts_only }
import ./support/watched {
  Action, Game, Player, Tally, Watcher, check_game, diagnose_game, quiet_diagnosis_tally,
  quiet_tally, small_search,
}

// Something outside the state that a step depends on.
port Noise {
  next() -> Int
  note_save()
}

// Gives 1 for the calls from `from` up to `until`, and otherwise 0.
shared type Burst { from: Int, until: Int, count: Int = 0, count_at_first_save: Int? = none }

Burst is Noise {
  fn next(edit self) -> Int {
    @count += 1
    if @from < @count <= @until { 1 } else { 0 }
  }

  fn note_save(edit self) { @count_at_first_save = @count_at_first_save else @count }
}

data NoisyTotal { loses_total: Bool = false }

NoisyTotal is Computation {
  fn start(self) -> Int { 0 }
  fn step(self, edit total: Int, amount: Int) { total += amount + Noise.next() }

  fn save(self, edit total: Int) -> Int {
    Noise.note_save()
    if @loses_total { 0 } else { total }
  }

  fn restore(self, saved: Int) -> Int { saved }
  fn observe(self, total: Int) -> Int { total }
}

test "uninterrupted runs that disagree are reported, and no save point is blamed" {
  with Noise = Burst { from: 4, until: 5 } {
    report = savecheck.check(NoisyTotal { loses_total: each(false, true) }, [[10, 20, 30]])
    expect report == :nondeterministic(Disagreement {
      inputs: [10, 20],
      first: :observed(30),
      second: :observed(31),
    })

    expect report.stretches().is_empty() and report.failures().is_empty()
  }
}

test "a change that comes after the first runs have agreed is still not blamed on saving" {
  with Noise = Burst { from: each(1..12), until: Int.max_value() } {
    expect savecheck.check(NoisyTotal { loses_total: each(false, true) }, [[10, 20], [30]])
      is :nondeterministic(_)
  }
}

test "a single glitch is never blamed on saving, whichever run it falls in" {
  from = each(0..60)
  with Noise = Burst { from, until: from + 1 } {
    expect savecheck.check(NoisyTotal {}, [[10, 20, 30]]) is not :unsafe(_)
  }
}

test "a difference that doesn't repeat is inconclusive" {
  var quiet = Burst { from: 0, until: 0 }
  with Noise = edit quiet { _ = savecheck.check(NoisyTotal {}, [[10, 20, 30]]) }

  from = quiet.count_at_first_save else panic("a check saves")
  with Noise = Burst { from, until: from + 1 } {
    expect savecheck.check(NoisyTotal {}, [[10, 20, 30]]) is :inconclusive(trial, difference)
      and trial.save_point == 0
      and difference.actual == :observed(11)
  }
}

// Its starting state is noisy, and its steps aren't.
data NoisyStart {}

NoisyStart is Computation {
  fn start(self) -> Int { Noise.next() }
  fn step(self, edit total: Int, amount: Int) { total += amount }
  fn save(self, edit total: Int) -> Int { total }
  fn restore(self, saved: Int) -> Int { saved }
  fn observe(self, total: Int) -> Int { total }
}

test "the uninterrupted run of a continuation is compared with the script's" {
  // Two runs make the baseline, and the fifth is one of those that then take each continuation.
  with Noise = Burst { from: 4, until: 5 } {
    expect "{savecheck.check(NoisyStart {}, [[1]])}" == """
      Two uninterrupted runs disagree at the start, so no save point is blamed.
        first:  0
        second: 1
      """
  }
}

test "a replay doesn't blame saving if its uninterrupted runs disagree"
    with Noise = Burst { from: 0, until: 1 } {
  expect savecheck.replay(NoisyTotal {}, Trial<Int>.new([10], [20])) fails Disagreement { .. }
}

// It's only random when an input is repeated, which the script never does.
data Stutter {}

Stutter is Computation {
  fn start(self) -> Int { 0 }

  fn step(self, edit last: Int, input: Int) {
    last = if input == last { Random.below(1000) } else { input }
  }

  fn save(self, edit last: Int) -> Int { last }
  fn restore(self, saved: Int) -> Int { saved }
  fn observe(self, last: Int) -> Int { last }
}

test "runs that disagree only on a made-up continuation blame no save point" {
  expect savecheck.check(Stutter {}, [[1, 2]]) is :nondeterministic(found)
    and found.inputs == [1, 1]
}

test "each replay is made beside a new uninterrupted run, which has to agree" {
  // Two runs make the baseline and a third finds the difference. Then they come in pairs.
  replay = each(0..11)
  with Glitches = Plan { bad_starts: [4 + 2 * replay] } {
    options = Options { ..scripts_only, confirmations: 11 }
    expect savecheck.check(Gauge { restore_is_broken: true }, [[:look]], options: options)
      == :nondeterministic(faulty_look)
  }
}

test "a run that had gone wrong before it was saved isn't blamed on the save" {
  // The fifth run is saved just after its look, and the seventh would replay it.
  with Glitches = Plan { bad_starts: [5, 7] } {
    expect savecheck.check(Gauge {}, [[:look]], options: scripts_only)
      == :nondeterministic(faulty_look)
  }
}

test "runs that take turns to go wrong aren't blamed on the save" {
  // Only a continuation looks, so the script's own runs agree.
  with Glitches = Plan { cycle: [true, false] } {
    expect savecheck.check(Gauge {}, [[:wait]], [[:look]], scripts_only) is :nondeterministic(_)
  }
}

test "runs that go wrong in any short cycle aren't blamed on the save" {
  for period in 2..=8 {
    for pattern in 1..(1 << period) - 1 {
      with Glitches = Plan { cycle: List.filled_by(period, at => (pattern >> at) % 2 == 1) } {
        expect savecheck.check(Gauge {}, [[]], [[:look]], scripts_only) is not :unsafe(_)
      }
    }
  }
}

test "whichever run disagrees with the rest before it's saved, that's all that is reported" {
  game = Game { can_duplicate: each(false, true) }
  for noisy_run in 1..=quiet_tally(game).runs {
    with Watcher = Tally { noisy_run } { expect check_game(game) is :nondeterministic(_) }
  }
}

test "whichever observation of a check disagrees before a save, that's all that is reported" {
  game = Game { can_duplicate: each(false, true) }
  for misread_observation in 1..=quiet_tally(game).observations {
    with Watcher = Tally { misread_observation } { expect check_game(game) is :nondeterministic(_) }
  }
}

fn expect_no_causes(game: Game) {
  diagnosis = diagnose_game(game)
  expect diagnosis.report is :nondeterministic(_) and diagnosis.causes.is_empty()
}

test "whichever run or observation of a diagnosis disagrees before a save, there are no causes" {
  game = Game { can_duplicate: each(false, true) }
  quiet = quiet_diagnosis_tally(game)
  for noisy_run in 1..=quiet.runs {
    with Watcher = Tally { noisy_run } { expect_no_causes(game) }
  }

  for misread_observation in 1..=quiet.observations {
    with Watcher = Tally { misread_observation } { expect_no_causes(game) }
  }
}

// The same game, which can't be saved while there are coins to lose, or before it has had any.
data Wary { game: Game }
data Visit { player: Player, has_earned: Bool = false }

Wary is Computation {
  fn start(self) -> Visit { Visit { player: @game.start() } }

  fn step(self, edit visit: Visit, action: Action) {
    @game.step(edit visit.player, action)
    if action == :earn { visit.has_earned = true }
  }

  fn allows_saving(self, visit: Visit) -> Bool { visit.has_earned and visit.player.coins == 0 }
  fn save(self, edit visit: Visit) -> Player { @game.save(edit visit.player) }

  fn restore(self, saved: Player) -> Visit {
    Visit { player: @game.restore(saved), has_earned: true }
  }

  fn observe(self, visit: Visit) -> (Int, Int, Bool) { @game.observe(visit.player) }
}

const wary = Wary { game: Game { can_duplicate: false } }

test "a replay whose saves are skipped is an uninterrupted run until it makes one" {
  lead_in: List<Action> = each([:wait, :earn], [:wait, :earn, :spend])
  saving: Saving = each(:resume, :resume_after([0, 2]), :resume_after_saves([1]))
  trial = Trial.new(lead_in, [:wait, :count], saving)
  var quiet = Tally {}
  with Watcher = edit quiet { expect savecheck.replay(wary, trial) is none }

  for misread_observation in 1..=quiet.observations {
    with Watcher = Tally { misread_observation } {
      expect savecheck.replay(wary, trial) fails found and trial.inputs().starts_with(found.inputs)
    }
  }
}

test "a cut whose saves are skipped is an uninterrupted run until it makes one" {
  scripts: List<List<Action>> = [[:earn, :spend, :wait, :wait]]
  var quiet = Tally {}
  with Watcher = edit quiet {
    expect savecheck.diagnose(wary, scripts, [], small_search).causes.map(cause => cause.trial)
      == [Trial<Action>.new([:earn, :spend], [], :resume_after([2, 2]))]
  }

  for misread_observation in 1..=quiet.observations {
    with Watcher = Tally { misread_observation } {
      expect savecheck.diagnose(wary, scripts, [], small_search).report is :nondeterministic(_)
    }
  }
}

// It shows a NaN if it's divided before anything has been added.
type Operation = add | divide
data Average {}

Average is Computation {
  fn start(self) -> F64 { 0.0 }

  fn step(self, edit value: F64, operation: Operation) {
    value = if operation == :add { value + 2.0 } else { value / value }
  }

  fn save(self, edit value: F64) -> F64 { value }

  fn restore(self, saved: F64) -> F64 {
    if saved == 1.0 { 5.0 } else { saved }
  }

  fn observe(self, value: F64) -> F64 { value }
}

test "a NaN that only a cut shows is a disagreement, as in a check" {
  scripts: List<List<Operation>> = [[:add, :divide]]
  expect savecheck.check(Average {}, scripts, options: Options { breadth: 0 }) is :unsafe(_)
  diagnosis = savecheck.diagnose(Average {}, scripts, options: Options { breadth: 0 })
  expect diagnosis.causes.is_empty() and "{diagnosis}".contains("isn't even equal to itself")
}
