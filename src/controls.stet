// Uninterrupted runs that are compared with each other. Unless they agree, a difference in an
// interrupted run says nothing about saving.

import ./computations { Computation }
import ./meaning { begins_history, is_history, is_plain, started }
import ./runs { Outcome }

// Two uninterrupted runs took these inputs from the start, and then showed different things, or
// gave different answers on whether saving is allowed.
pub data Disagreement<Input: Owned, Observation: Owned> {
  inputs: List<Input>,
  first: Outcome<Observation>,
  second: Outcome<Observation>,

  // The first run's answer, if that's what they disagreed on. They then showed the same.
  first_allowed_saving: Bool? = none,
}

// Whether the runs showed the very same thing, which only differs from itself as a NaN does.
pub spec fn is_with_itself<Input: Owned, Observation: Owned + Equal>(
  found: Disagreement<Input, Observation>,
) -> Bool {
  identical(found.first, found.second) and found.first != found.second
}

// Makes one more uninterrupted run, which has to show what an earlier one did.
pub fn rerun<C: Computation>(computation: C, inputs: [C.Input], earlier: [Outcome<C.Observation>])
    fails Disagreement<C.Input, C.Observation> {
  claim if is_plain(computation)
      and is_history(computation, started(computation), inputs, earlier)
      and fails disagreement {
    is_with_itself(disagreement)
  }

  carry_on(computation, computation.start(), [], inputs, earlier)
}

// Goes on with a run that has taken the lead-in and was never saved. `earlier` has what another
// showed from there on.
pub fn carry_on<C: Computation>(
  computation: C,
  take state: C.State,
  lead_in: [C.Input],
  inputs: [C.Input],
  earlier: [Outcome<C.Observation>],
) fails Disagreement<C.Input, C.Observation> {
  if runs.first_difference(computation, edit state, inputs, earlier) is some(found) {
    fail Disagreement {
      inputs: lead_in + inputs[..found.hidden_for],
      first: found.expected,
      second: found.actual,
    }
  }
}

// Starts a run, and returns the state that the inputs lead to. Any run is an uninterrupted one
// until its first save, so it has to show there what an earlier run did.
pub fn reach<C: Computation>(
  computation: C,
  inputs: [C.Input],
  earlier: [Outcome<C.Observation>],
) -> C.State fails Disagreement<C.Input, C.Observation> {
  claim if is_plain(computation) and succeeds {
    identical(meaning.reached(computation, inputs), some(result))
  }

  claim if is_plain(computation) and begins_history(computation, inputs, earlier) and fails found {
    is_with_itself(found)
  }

  state = runs.feed(computation, computation.start(), inputs)
  check_arrival(inputs, earlier, :observed(computation.observe(state)))
  state
}

// A state that the inputs have led to again has to show what it did in an earlier run.
pub fn check_arrival<Input: Owned + Copy, Observation: Owned + Copy + Equal>(
  inputs: [Input],
  earlier: [Outcome<Observation>],
  second: Outcome<Observation>,
) fails Disagreement<Input, Observation> {
  first = runs.at_rest(earlier[inputs.size])
  if first != second { fail Disagreement { inputs, first, second } }
}
