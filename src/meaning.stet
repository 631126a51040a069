// What runs show, said as plainly as possible, for the claims to be about. None of it is ever run.
// It calls only the user's own functions, and mustn't come to share code with what it judges.
//
// A state or an outcome is none where the user's code would panic or never return.

import ./computations { Computation }
import ./runs { Outcome }

// The claims about what runs show are for computations that this is true of. Proofs can only copy a
// state by `duplicate`, and they take each of the user's functions to have no effects.
pub spec fn is_plain<C: Computation>(computation: C) -> Bool {
  every state: C.State { identical(computation.duplicate(state), some(state)) }
}

// The state that the inputs lead to.
pub spec fn state_after<C: Computation>(
  computation: C,
  state: C.State?,
  inputs: [C.Input],
) -> C.State? {
  last = inputs.last() else return state
  stepped(computation, try state_after(computation, state, inputs[..inputs.size - 1]), last)
}

// What a run shows once it has taken the inputs.
pub spec fn shown_after<C: Computation>(
  computation: C,
  state: C.State?,
  inputs: [C.Input],
) -> Outcome<C.Observation>? {
  last = inputs.last() else return observed(computation, try state)
  step_outcome(computation, try state_after(computation, state, inputs[..inputs.size - 1]), last)
}

// Whether these are what a run shows now, and after each input.
pub spec fn is_history<C: Computation>(
  computation: C,
  state: C.State?,
  inputs: [C.Input],
  outcomes: [Outcome<C.Observation>],
) -> Bool {
  outcomes.size == inputs.size + 1 and every count, outcome in outcomes {
    identical(shown_after(computation, state, inputs[..count]), some(outcome))
  }
}

fn observed<C: Computation>(computation: C, state: C.State) -> Outcome<C.Observation>? {
  :observed(computation.observe(state))
}

fn stepped<C: Computation>(computation: C, state: C.State, input: C.Input) -> C.State? {
  var next = try computation.duplicate(state)
  computation.step(edit next, input) catch _ {}
  next
}

fn step_outcome<C: Computation>(
  computation: C,
  state: C.State,
  input: C.Input,
) -> Outcome<C.Observation>? {
  var next = try computation.duplicate(state)
  computation.step(edit next, input) catch problem {
    return :step_failed(problem.message, computation.observe(next))
  }

  :observed(computation.observe(next))
}
