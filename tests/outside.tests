// Something outside changes for good during a check, and alters a single observation.
import random
import savecheck { Computation, Diagnosis, Options, Report }
import ./support/door { Act, Change, Door, Script, World, random_scripts, some_save }
import ./support/outlines { ends }

const acts: List<Act> = [:take_key, :drop_key, :turn]

// A given continuation that has every input, so the made-up ones are each input by itself.
const given: Script = [:turn, :turn, :drop_key, :take_key]
const continuations: List<Script> = [given, [:take_key], [:drop_key], [:turn]]

const options = Options { breadth: 3, depth: 1, confirmations: 1 }

fn check(door: Door, scripts: [Script]) -> Report<Act, (Bool, Bool)> {
  savecheck.check(door, scripts, [given], options)
}

fn diagnose(door: Door, scripts: [Script]) -> Diagnosis<Act, (Bool, Bool)> {
  savecheck.diagnose(door, scripts, [given], options)
}

fn expect_noticed(door: Door, scripts: [Script], altered: [Act], from_save: Int) {
  with World = Change { view_after: copy altered, from_save } {
    expect check(door, scripts) is :nondeterministic(found)
      and found.inputs == altered
      and found.first is :observed((_, false))
      and found.second is :observed((_, true))
  }
}

test "a change is noticed anywhere in a continuation from either end of a script" (
  forgets_key: Bool,
  can_duplicate: Bool,
  seed: Int,
) {
  door = Door { forgets_key, can_duplicate, is_stiff: true }
  var rng = random.new(seed), quiet = Change {}
  scripts = random_scripts(edit rng, acts)
  with World = edit quiet { _ = check(door, scripts) }

  script = scripts[rng.below(scripts.size)]
  for point in [0, script.size] {
    for continuation in continuations {
      altered = script[..point] + continuation[..1 + rng.below(continuation.size)]
      expect_noticed(door, scripts, altered, some_save(edit rng, quiet.saves))
    }
  }
}

test "beyond the breadth, a change is noticed in the continuations that a script would get alone" (
  forgets_key: Bool,
  can_duplicate: Bool,
  seed: Int,
) {
  door = Door { forgets_key, can_duplicate, is_stiff: true }

  // Alone, a script of one kind of input gets that input held.
  scripts: List<Script> = [[:take_key], [:drop_key], [:turn]]
  for script in scripts {
    for lead_in in [script[..0], script[..]] {
      view_after = lead_in + List.filled(3, script[0])
      with World = Change { view_after } {
        report = savecheck.check(door, scripts, [], Options { breadth: 1, depth: 3, seed })
        expect report is :nondeterministic(found) and found.inputs == view_after
      }
    }
  }
}

test "a change is noticed anywhere in the uninterrupted run of a failure that was found" (
  can_duplicate: Bool,
  seed: Int,
) {
  door = Door { forgets_key: true, can_duplicate, is_stiff: true }
  var rng = random.new(seed), quiet = Change {}, failed = List<Script>()
  scripts = random_scripts(edit rng, acts)
  with World = edit quiet {
    failed = check(door, scripts).failures().map(failure => failure.trial.inputs())
  }

  for inputs in failed {
    for count in 0..=inputs.size { expect_noticed(door, scripts, inputs[..count], quiet.saves) }
  }
}

test "whenever a change comes, it's reported or else each failure replays" {
  door = Door { forgets_key: true, can_duplicate: each(false, true), is_stiff: true }
  scripts: List<Script> = [[:take_key, :take_key, :drop_key]]
  var quiet = Change {}
  with World = edit quiet { expect check(door, scripts).failures().size == 2 }

  view_after: Script = each([:take_key, :turn, :turn], [:take_key, :take_key, :turn, :turn])
  for from_save in 1..=quiet.saves {
    with World = Change { view_after, from_save } {
      expect check(door, scripts)
        .failures()
        .all(failure => { savecheck.replay(door, failure.trial) == failure.difference })
    }
  }
}

test "a change at a diagnosis's last save is noticed in a cause's run, or in one of its check's" (
  can_duplicate: Bool,
  seed: Int,
) {
  door = Door { forgets_key: true, can_duplicate, is_stiff: true }
  var rng = random.new(seed), quiet = Change {}, runs = List<Script>()
  scripts = random_scripts(edit rng, acts)
  with World = edit quiet {
    diagnosis = diagnose(door, scripts)
    runs = diagnosis.causes.map(cause => cause.trial.inputs())
      + diagnosis.report.failures().map(failure => failure.trial.inputs())
  }

  for inputs in runs + [given, scripts[rng.below(scripts.size)] + given] {
    altered = inputs[..rng.below(inputs.size + 1)]
    with World = Change { view_after: copy altered, from_save: quiet.saves } {
      diagnosis = diagnose(door, scripts)
      expect diagnosis.report is :nondeterministic(found) and found.inputs == altered
      expect diagnosis.causes.is_empty()
    }
  }
}

test "whenever a change comes to a cause's run, it's reported or else the cause replays" {
  door = Door { forgets_key: true, can_duplicate: each(false, true), is_stiff: true }
  scripts: List<Script> = [[:drop_key, :take_key, :take_key, :drop_key]]
  view_after: Script = [:take_key, :turn, :turn]
  var quiet = Change {}
  with World = edit quiet {
    expect diagnose(door, scripts).causes is [cause] and cause.trial.inputs() == view_after
  }

  for from_save in 1..=quiet.saves {
    with World = Change { view_after, from_save } {
      causes = diagnose(door, scripts).causes
      expect causes.all(cause => savecheck.replay(door, cause.trial) == cause.difference)
    }
  }
}

// Each save damages the run at once, so the search never gets as far as a continuation.
data Quotient {}

Quotient is Computation {
  fn start(self) -> F64 { 0.0 }
  fn step(self, edit value: F64, divisor: F64) { value /= divisor }

  fn save(self, edit value: F64) -> F64 {
    value += 1.0
    value
  }

  fn restore(self, saved: F64) -> F64 { saved }
  fn observe(self, value: F64) -> F64 { value }
}

test "a continuation that shows a NaN both before and after the search isn't a change" {
  report = savecheck.check(Quotient {}, [[2.0]], [[0.0]])
  expect ends(report) == [(0, 1)]
}
