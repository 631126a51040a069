// Steps a computation's state, and compares what it shows. It knows nothing of saving.

import ./computations { Computation }
import ./meaning { due, is_history, is_plain, shown_after, state_after }

// What a run shows at one point. Only an interrupted run can have the last two, and it ends there.
pub type Outcome<Observation: Owned> =
  | observed(Observation)
  | step_failed(Text, Observation)
  | save_failed(Text)
  | restore_failed(Text)

Outcome<Observation: Owned + Shown> is Shown {
  fn text(self) -> Text {
    match self {
      :observed(observation) => "{observation}"
      :step_failed(message, observation) => "{observation}, after the step failed: {message}"
      :save_failed(message) => "the save failed: {message}"
      :restore_failed(message) => "the restore failed: {message}"
    }
  }
}

// Two outcomes that each hold a NaN can't be compared, so they're taken to be the same.
pub fn is_alike<Observation: Owned + Equal>(
  a: Outcome<Observation>,
  b: Outcome<Observation>,
) -> Bool {
  a == b or (a != a and b != b)
}

// The first place where a run departs from an uninterrupted one.
pub data Difference<Observation: Owned> {
  hidden_for: Size,  // The number of inputs that it took to show.
  expected: Outcome<Observation>,
  actual: Outcome<Observation>,
}

pub fn is_repeat<Observation: Owned + Equal>(
  a: Difference<Observation>,
  b: Difference<Observation>,
) -> Bool {
  a.hidden_for == b.hidden_for and is_alike(a.actual, b.actual)
}

pub fn duplicate<C: Computation>(computation: C, kept: C.State?) -> C.State? {
  if kept is some(state) { computation.duplicate(state) } else { none }
}

pub fn feed<C: Computation>(computation: C, take state: C.State, inputs: [C.Input]) -> C.State {
  claim if is_plain(computation) {
    identical(state_after(computation, old state, inputs), some(result))
  }

  for input in inputs {
    computation.step(edit state, input) catch _ {}  // A refused input is part of the run.
  }

  state
}

// Returns what the state shows now, and after each input.
pub fn outcomes<C: Computation>(
  computation: C,
  take state: C.State,
  inputs: [C.Input],
) -> List<Outcome<C.Observation>> {
  claim result.size == inputs.size + 1
  claim if is_plain(computation) { is_history(computation, old state, inputs, result) }

  var seen: List<Outcome<C.Observation>> = [:observed(computation.observe(state))]
  seen.reserve(inputs.size)
  for done, input in inputs {
    invariant if is_plain(computation) {
      identical(state_after(computation, old state, inputs[..done]), some(state))
        and is_history(computation, old state, inputs[..done], seen)
    }

    seen.push(advance(computation, edit state, input))
  }

  seen
}

// Compares a run with the outcomes of another. It stops at the first difference, since a state
// that's known to be damaged may not be safe to step.
pub fn first_difference<C: Computation>(
  computation: C,
  edit state: C.State,
  inputs: [C.Input],
  expected: [Outcome<C.Observation>],
) -> Difference<C.Observation>? {
  require expected.size == inputs.size + 1
  spec agreed = if result is some(found) { found.hidden_for } else { expected.size }

  // Nothing differs before the difference, or at all if there's none.
  claim if is_plain(computation) {
    every count in 0..agreed {
      shown_after(computation, old state, inputs[..count]) == due(expected, count)
    }
  }

  // It is a difference, and it's what the two runs show there.
  claim if result is some(found) {
    found.hidden_for <= inputs.size
      and found.actual != found.expected
      and identical(found.expected, due(expected, found.hidden_for))
  }

  claim if is_plain(computation) and result is some(found) {
    identical(shown_after(computation, old state, inputs[..found.hidden_for]), some(found.actual))
  }

  claim if is_plain(computation) and result is none {
    identical(state_after(computation, old state, inputs), some(state))
  }

  at_first: Outcome<C.Observation> = :observed(computation.observe(state))
  if at_first != at_rest(expected[0]) {
    return Difference { hidden_for: 0, expected: at_rest(expected[0]), actual: at_first }
  }

  for count in 1..=inputs.size {
    invariant if is_plain(computation) {
      identical(state_after(computation, old state, inputs[..count - 1]), some(state))
        and every earlier in 0..count {
          shown_after(computation, old state, inputs[..earlier]) == due(expected, earlier)
        }
    }

    actual = advance(computation, edit state, inputs[count - 1])
    if actual != expected[count] {
      return Difference { hidden_for: count, expected: expected[count], actual }
    }
  }

  none
}

// The input before a save point may have been refused, but that's no part of the state's future.
pub fn at_rest<Observation: Owned + Copy>(outcome: Outcome<Observation>) -> Outcome<Observation> {
  if outcome is :step_failed(_, observation) { :observed(observation) } else { outcome }
}

pub fn advance<C: Computation>(
  computation: C,
  edit state: C.State,
  input: C.Input,
) -> Outcome<C.Observation> {
  computation.step(edit state, input) catch problem {
    return :step_failed(problem.message, computation.observe(state))
  }

  :observed(computation.observe(state))
}
