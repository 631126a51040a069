// Something outside changes whether an uninterrupted run allows saving, for once or for good.
import random
import savecheck { Computation, Options, Trial }

port Keeper {
  note_save()

  // Whether to give the opposite answer, for an uninterrupted run that has taken these inputs.
  is_contrary(inputs: [Int]) -> Bool
}

// Askings and saves are numbered from 1. A lasting change comes with a save.
shared type Whim {
  odd_asking: Int = 0,
  alters: List<Int>? = none,
  from_save: Int = 1,
  askings: Int = 0,
  saves: Int = 0,
}

Whim is Keeper {
  fn note_save(edit self) { @saves += 1 }

  fn is_contrary(edit self, inputs: [Int]) -> Bool {
    @askings += 1
    @askings == @odd_asking
      or (@saves >= @from_save and @alters is some(altered) and altered == inputs)
  }
}

// Input 0 takes a key, which the save may forget, and input 1 shows whether there is one. Saving
// isn't allowed just after input 2.
data Gate { forgets_key: Bool, can_duplicate: Bool = false }

data Visit {
  inputs: List<Int> = [],
  has_key: Bool = false,
  is_open: Bool = false,
  was_saved: Bool = false,
}

Gate is Computation {
  fn start(self) -> Visit { Visit {} }

  fn step(self, edit visit: Visit, input: Int) {
    visit.inputs.push(input)
    if input == 0 { visit.has_key = true }
    if input == 1 { visit.is_open = visit.has_key }
  }

  fn allows_saving(self, visit: Visit) -> Bool {
    (visit.inputs.last() != 2) != (not visit.was_saved and Keeper.is_contrary(visit.inputs))
  }

  fn save(self, edit visit: Visit) -> Visit {
    Keeper.note_save()
    visit.was_saved = true
    Visit { ..visit, has_key: visit.has_key and not @forgets_key }
  }

  fn restore(self, saved: Visit) -> Visit { saved }
  fn observe(self, visit: Visit) -> Bool { visit.is_open }

  fn duplicate(self, visit: Visit) -> Visit? {
    if @can_duplicate { visit } else { none }
  }
}

const options = Options { breadth: 0, repeats: 2, confirmations: 2 }
const given: List<List<Int>> = [[1]]
const scripts: List<List<Int>> = [[1, 2, 1, 0, 2, 0], [0]]

test "whichever asking of an uninterrupted run disagrees with the rest, there's no other verdict" {
  gate = Gate { forgets_key: each(false, true) }
  var checking = Whim {}, diagnosing = Whim {}
  with Keeper = edit checking { _ = savecheck.check(gate, scripts, given, options) }
  with Keeper = edit diagnosing { _ = savecheck.diagnose(gate, scripts, given, options) }

  for odd_asking in 1..=checking.askings {
    with Keeper = Whim { odd_asking } {
      expect savecheck.check(gate, scripts, given, options) is :nondeterministic(_)
    }
  }

  for odd_asking in checking.askings + 1..=diagnosing.askings {
    with Keeper = Whim { odd_asking } {
      diagnosis = savecheck.diagnose(gate, scripts, given, options)
      expect diagnosis.report is :nondeterministic(_) and diagnosis.causes.is_empty()
    }
  }
}

test "nor does a replay pass because its save was refused just that once" {
  gate = Gate { forgets_key: true }
  trial = Trial<Int>.new([2, 0], [1], each(:resume, :save_repeatedly(2), :resume_after([1])))
  var quiet = Whim {}
  with Keeper = edit quiet { expect savecheck.replay(gate, trial) is not none }

  for odd_asking in 1..=quiet.askings {
    with Keeper = Whim { odd_asking } { expect savecheck.replay(gate, trial) fails _ }
  }
}

test "a lasting change at any point of a script is reported, whichever save it comes with" (
  gate: Gate,
  seed: Int,
) {
  var rng = random.new(seed), checking = Whim {}, diagnosing = Whim {}
  drawn = List.filled_by(1 + rng.below(3), _ => List.filled_by(rng.below(5), _ => rng.below(3)))
  with Keeper = edit checking { _ = savecheck.check(gate, drawn, given, options) }
  with Keeper = edit diagnosing { _ = savecheck.diagnose(gate, drawn, given, options) }

  script = drawn[rng.below(drawn.size)]
  for point in 0..=script.size {
    alters = copy script[..point]
    with Keeper = Whim { alters, from_save: some_save(edit rng, checking.saves) } {
      expect savecheck.check(gate, drawn, given, options) is :nondeterministic(found)
        and found.inputs == alters
    }

    with Keeper = Whim { alters, from_save: some_save(edit rng, diagnosing.saves) } {
      diagnosis = savecheck.diagnose(gate, drawn, given, options)
      expect diagnosis.report is :nondeterministic(found) and found.inputs == alters
      expect diagnosis.causes.is_empty()
    }
  }
}

// The first, the last or any other.
fn some_save(edit rng: random.Rng, saves: Int) -> Int {
  [1, 1 + rng.below(saves), saves][rng.below(3)]
}

test "so is one that would keep a cause from replaying, though no script has its lead-in" {
  gate = Gate { forgets_key: true, can_duplicate: each(false, true) }
  var quiet = Whim {}
  with Keeper = edit quiet {
    expect savecheck.diagnose(gate, [[1, 0]], given, options).causes is [cause]
      and cause.trial.lead_in() == [0]
  }

  with Keeper = Whim { alters: [0], from_save: quiet.saves } {
    expect "{savecheck.diagnose(gate, [[1, 0]], given, options)}".starts_with(
      "Two uninterrupted runs disagree on whether saving is allowed after [0], so"
    )
  }
}

test "if only the very first asking forbids saving, the report gives that as the first answer" {
  with Keeper = Whim { odd_asking: 1 } {
    report = savecheck.check(Gate { forgets_key: false }, [[0]])
    expect report is :nondeterministic(found) and found.first_allowed_saving == false
    expect "{report}" == """
      Two uninterrupted runs disagree on whether saving is allowed at the start, so no save point is blamed.
        first:  not allowed
        second: allowed
      """
  }
}
