// Something outside changes for good during a check, and alters a single observation: the one that
// a run makes after just one list of inputs. Nothing before or after that gives the change away.
import random
import savecheck { Computation, Diagnosis, Options, Report }
import ./support/outlines { ends }

port World {
  note_save()
  is_altered(inputs: [Int]) -> Bool
}

// The change comes with one of the check's saves, which are numbered from 1.
shared type Change { alters: List<Int>? = none, from_save: Int = 1, saves: Int = 0 }

Change is World {
  fn note_save(edit self) { @saves += 1 }

  fn is_altered(self, inputs: [Int]) -> Bool {
    @saves >= @from_save and @alters is some(altered) and altered == inputs
  }
}

// Input 0 takes a key, which the save may forget, and input 1 drops it. Input 2 turns a handle, and
// every second turn shows whether there's a key.
data Door { forgets_key: Bool, can_duplicate: Bool }
data Visit { inputs: List<Int> = [], has_key: Bool = false, is_open: Bool = false }

Door is Computation {
  fn start(self) -> Visit { Visit {} }

  fn step(self, edit visit: Visit, input: Int) {
    visit.inputs.push(input)
    if input < 2 {
      visit.has_key = input == 0
    } else if visit.inputs.count(each => each == 2) % 2 == 0 {
      visit.is_open = visit.has_key
    }
  }

  fn save(self, edit visit: Visit) -> Visit {
    World.note_save()
    Visit { ..visit, has_key: visit.has_key and not @forgets_key }
  }

  fn restore(self, saved: Visit) -> Visit { saved }

  fn observe(self, visit: Visit) -> (Bool, Bool) { (visit.is_open, World.is_altered(visit.inputs)) }

  fn duplicate(self, visit: Visit) -> Visit? {
    if @can_duplicate { visit } else { none }
  }
}

type Script = List<Int>

fn random_scripts(edit rng: random.Rng) -> List<Script> {
  List.filled_by(1 + rng.below(3), _ => List.filled_by(rng.below(5), _ => rng.below(3)))
}

// A given continuation that has every input, so the made-up ones are each input by itself.
const given: Script = [2, 2, 1, 0]
const continuations: List<Script> = [given, [0], [1], [2]]

const options = Options { breadth: 3, depth: 1, confirmations: 1 }

fn Door.check(self, scripts: [Script]) -> Report<Int, (Bool, Bool)> {
  savecheck.check(self, scripts, [given], options)
}

fn Door.diagnose(self, scripts: [Script]) -> Diagnosis<Int, (Bool, Bool)> {
  savecheck.diagnose(self, scripts, [given], options)
}

fn Door.expect_noticed(self, scripts: [Script], altered: [Int], from_save: Int) {
  with World = Change { alters: copy altered, from_save } {
    expect @check(scripts) is :nondeterministic(found)
      and found.inputs == altered
      and found.first is :observed((_, false))
      and found.second is :observed((_, true))
  }
}

test "a change is noticed anywhere in a continuation from either end of a script" (
  door: Door,
  seed: Int,
) {
  var rng = random.new(seed), quiet = Change {}
  scripts = random_scripts(edit rng)
  with World = edit quiet { _ = door.check(scripts) }

  script = scripts[rng.below(scripts.size)]
  for point in [0, script.size] {
    for continuation in continuations {
      altered = script[..point] + continuation[..1 + rng.below(continuation.size)]
      from_save = [1, 1 + rng.below(quiet.saves), quiet.saves][rng.below(3)]
      door.expect_noticed(scripts, altered, from_save)
    }
  }
}

test "so it is in those that a script would get alone, if there are more inputs than the breadth" (
  door: Door,
  seed: Int,
) {
  // Alone, a script of one kind of input gets that input held.
  scripts: List<Script> = [[0], [1], [2]]
  for script in scripts {
    for lead_in in [script[..0], script[..]] {
      alters = lead_in + List.filled(3, script[0])
      with World = Change { alters } {
        report = savecheck.check(door, scripts, [], Options { breadth: 1, depth: 3, seed })
        expect report is :nondeterministic(found) and found.inputs == alters
      }
    }
  }
}

test "a change is noticed anywhere in the uninterrupted run of a failure that was found" (
  can_duplicate: Bool,
  seed: Int,
) {
  door = Door { forgets_key: true, can_duplicate }
  var rng = random.new(seed), quiet = Change {}, failed = List<Script>()
  scripts = random_scripts(edit rng)
  with World = edit quiet {
    failed = door.check(scripts).failures().map(failure => failure.trial.inputs())
  }

  for inputs in failed {
    for count in 0..=inputs.size { door.expect_noticed(scripts, inputs[..count], quiet.saves) }
  }
}

test "whenever a change comes, it's reported or else each failure replays" {
  door = Door { forgets_key: true, can_duplicate: each(false, true) }
  scripts: List<Script> = [[0, 0, 1]]
  var quiet = Change {}
  with World = edit quiet { expect door.check(scripts).failures().size == 2 }

  alters: Script = each([0, 2, 2], [0, 0, 2, 2])
  for from_save in 1..=quiet.saves {
    with World = Change { alters, from_save } {
      expect door.check(scripts)
        .failures()
        .all(failure => { savecheck.replay(door, failure.trial) == failure.difference })
    }
  }
}

test "a change at a diagnosis's last save is noticed in a cause's run, or in one of its check's" (
  can_duplicate: Bool,
  seed: Int,
) {
  door = Door { forgets_key: true, can_duplicate }
  var rng = random.new(seed), quiet = Change {}, runs = List<Script>()
  scripts = random_scripts(edit rng)
  with World = edit quiet {
    diagnosis = door.diagnose(scripts)
    runs = diagnosis.causes.map(cause => cause.trial.inputs())
      + diagnosis.report.failures().map(failure => failure.trial.inputs())
  }

  for inputs in runs + [given, scripts[rng.below(scripts.size)] + given] {
    altered = inputs[..rng.below(inputs.size + 1)]
    with World = Change { alters: copy altered, from_save: quiet.saves } {
      diagnosis = door.diagnose(scripts)
      expect diagnosis.report is :nondeterministic(found) and found.inputs == altered
      expect diagnosis.causes.is_empty()
    }
  }
}

test "whenever a change comes to a cause's run, it's reported or else the cause replays" {
  door = Door { forgets_key: true, can_duplicate: each(false, true) }
  scripts: List<Script> = [[1, 0, 0, 1]]
  alters: Script = [0, 2, 2]
  var quiet = Change {}
  with World = edit quiet {
    expect door.diagnose(scripts).causes is [cause] and cause.trial.inputs() == alters
  }

  for from_save in 1..=quiet.saves {
    with World = Change { alters, from_save } {
      causes = door.diagnose(scripts).causes
      expect causes.all(cause => savecheck.replay(door, cause.trial) == cause.difference)
    }
  }
}

// Each save damages the run at once, so the search never gets as far as a continuation.
data Quotient {}

Quotient is Computation {
  fn start(self) -> F64 { 0.0 }
  fn step(self, edit value: F64, divisor: F64) { value /= divisor }

  fn save(self, edit value: F64) -> F64 {
    value += 1.0
    value
  }

  fn restore(self, saved: F64) -> F64 { saved }
  fn observe(self, value: F64) -> F64 { value }
}

test "a continuation that shows a NaN both before and after the search isn't a change" {
  report = savecheck.check(Quotient {}, [[2.0]], [[0.0]])
  expect ends(report) == [(0, 1)]
}
