// What runs show, said as plainly as possible, for the claims to be about. None of it is ever run.
// It calls only the user's own functions, and mustn't come to share code with what it judges.
//
// A state or an outcome is none where the user's code would panic or never return.

import ./computations { Computation }
import ./runs { Difference, Outcome }
import ./savings { Breakdown, Saving }

// The claims about what runs show are for computations that this is true of. Proofs can only copy a
// state by `duplicate`, and they take each of the user's functions to have no effects.
pub spec fn is_plain<C: Computation>(computation: C) -> Bool {
  every state: C.State { identical(computation.duplicate(state), some(state)) }
}

// The state that the inputs lead to.
pub spec fn state_after<C: Computation>(
  computation: C,
  state: C.State?,
  inputs: [C.Input],
) -> C.State? {
  last = inputs.last() else return state
  stepped(computation, try state_after(computation, state, inputs[..inputs.size - 1]), last)
}

// What a run shows once it has taken the inputs.
pub spec fn shown_after<C: Computation>(
  computation: C,
  state: C.State?,
  inputs: [C.Input],
) -> Outcome<C.Observation>? {
  last = inputs.last() else return observed(computation, try state)
  step_outcome(computation, try state_after(computation, state, inputs[..inputs.size - 1]), last)
}

// Whether these are what a run shows now, and after each input.
pub spec fn is_history<C: Computation>(
  computation: C,
  state: C.State?,
  inputs: [C.Input],
  outcomes: [Outcome<C.Observation>],
) -> Bool {
  outcomes.size == inputs.size + 1 and every count, outcome in outcomes {
    identical(shown_after(computation, state, inputs[..count]), some(outcome))
  }
}

// A run that has been interrupted goes on, unless a save or a restore failed.
pub type Run<C: Computation> = going(C.State) | broken(Breakdown)

// What one interruption leaves.
pub spec fn interrupted<C: Computation>(computation: C, run: Run<C>?, saving: Saving) -> Run<C>? {
  match saving {
    :resume | :resume_after(_) => resumed(computation, run, 1)
    :resume_repeatedly(times) => resumed(computation, run, times)
    :save_repeatedly(times) => resumed(computation, saved(computation, run, times - 1), 1)
    :save_and_continue => saved(computation, run, 1)
  }
}

// After it has been saved some times, and not restored.
pub spec fn saved<C: Computation>(computation: C, run: Run<C>?, times: Int) -> Run<C>? {
  some(:going(state)) = run else return run
  if times <= 0 {
    run
  } else {
    saved(computation, saved_once(computation, state), times - 1)
  }
}

// After it has been saved and restored some times.
pub spec fn resumed<C: Computation>(computation: C, run: Run<C>?, times: Int) -> Run<C>? {
  some(:going(state)) = run else return run
  if times <= 0 {
    run
  } else {
    resumed(computation, resumed_once(computation, state), times - 1)
  }
}

// After it has gone on from point `from` to the end of the inputs, and been resumed at each of the
// points on the way.
pub spec fn played<C: Computation>(
  computation: C,
  run: Run<C>?,
  inputs: [C.Input],
  from: Int,
  points: [Size],
) -> Run<C>? {
  decreases points.size

  some(:going(state)) = run else return run
  until = points.first() else inputs.size
  if not (0 <= from <= until <= inputs.size) { return none }
  arrived = Run<C>.going(try state_after(computation, state, inputs[from..until]))
  if points.is_empty() { return arrived }
  played(computation, resumed(computation, arrived, 1), inputs, until, points[1..])
}

// A trial's interrupted run, as it arrives at its save point.
pub spec fn before_save<C: Computation>(
  computation: C,
  lead_in: [C.Input],
  saving: Saving,
) -> Run<C>? {
  earlier = if saving is :resume_after(points) { points } else { [] }
  played(computation, :going(try started(computation)), lead_in, 0, earlier)
}

// What an interrupted run shows once it has taken the inputs.
pub spec fn shown_by<C: Computation>(
  computation: C,
  run: Run<C>?,
  inputs: [C.Input],
) -> Outcome<C.Observation>? {
  match try run {
    :going(state) => shown_after(computation, state, inputs)
    :broken(:in_save(problem)) => :save_failed(problem.message)
    :broken(:in_restore(problem)) => :restore_failed(problem.message)
  }
}

pub fn started<C: Computation>(computation: C) -> C.State? { computation.start() }

fn saved_once<C: Computation>(computation: C, state: C.State) -> Run<C>? {
  var next = try computation.duplicate(state)
  _ = computation.save(edit next) catch problem { return :broken(:in_save(problem)) }
  :going(next)
}

fn resumed_once<C: Computation>(computation: C, state: C.State) -> Run<C>? {
  var next = try computation.duplicate(state)
  form = computation.save(edit next) catch problem { return :broken(:in_save(problem)) }
  restored = computation.restore(form) catch problem { return :broken(:in_restore(problem)) }
  :going(restored)
}

fn observed<C: Computation>(computation: C, state: C.State) -> Outcome<C.Observation>? {
  :observed(computation.observe(state))
}

fn stepped<C: Computation>(computation: C, state: C.State, input: C.Input) -> C.State? {
  var next = try computation.duplicate(state)
  computation.step(edit next, input) catch _ {}
  next
}

fn step_outcome<C: Computation>(
  computation: C,
  state: C.State,
  input: C.Input,
) -> Outcome<C.Observation>? {
  var next = try computation.duplicate(state)
  computation.step(edit next, input) catch problem {
    return :step_failed(problem.message, computation.observe(next))
  }

  :observed(computation.observe(next))
}
