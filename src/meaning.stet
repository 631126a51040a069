// What runs show, said as plainly as possible, for the claims to be about. None of it is ever run.
// It calls only the user's own functions, and mustn't come to share code with what it judges.
//
// A state or an outcome is none where the user's code would panic or never return.

import ./computations { Computation }
import ./runs { Difference, Outcome }
import ./savings { Breakdown, Repeats, Saving }

// The claims about what runs show are for computations that this is true of. Proofs can only copy a
// state by `duplicate`, and they take each of the user's functions to have no effects.
pub spec fn is_plain<C: Computation>(computation: C) -> Bool {
  every state: C.State { identical(computation.duplicate(state), some(state)) }
}

// Two runs take the lead-in and then the continuation, and one of them is interrupted in between.
pub spec data Plan<Input: Owned + Copy> {
  lead_in: List<Input>,
  saving: Saving,
  continuation: List<Input>,
}

// Whether a plan's two runs agree until its very end, and then differ in just this way.
pub spec fn first_differs_at_end<C: Computation>(
  computation: C,
  plan: Plan<C.Input>,
  difference: Difference<C.Observation>,
) -> Bool {
  is_verdict(computation, plan, difference) and difference.hidden_for == plan.continuation.size
}

// Whether an uninterrupted run of a script allows saving at this point.
pub spec fn is_allowed_at<C: Computation>(computation: C, script: [C.Input], point: Int) -> Bool {
  0 <= point <= script.size
    and reached(computation, script[..point]) is some(state)
    and allowed(computation, state) == some(true)
}

// Whether interrupting a script at a point that allows saving changes anything that the rest of it
// shows.
pub spec fn script_shows_damage<C: Computation>(
  computation: C,
  script: [C.Input],
  point: Int,
  saving: Saving,
) -> Bool {
  earliest = if saving is :resume_after([.., last]) | :resume_after_saves([.., last]) {
    last
  } else {
    0
  }

  if point < earliest or not is_allowed_at(computation, script, point) { return false }
  plan = Plan { lead_in: script[..point], saving, continuation: script[point..] }
  not is_verdict(computation, plan, none)
}

// Whether any of the four ways to interrupt a run at a single point does.
pub spec fn script_shows_loss<C: Computation>(
  computation: C,
  script: [C.Input],
  point: Int,
  repeats: Repeats,
) -> Bool {
  script_shows_damage(computation, script, point, :resume)
    or script_shows_damage(computation, script, point, :save_and_continue)
    or script_shows_damage(computation, script, point, :resume_repeatedly(repeats))
    or script_shows_damage(computation, script, point, :save_repeatedly(repeats))
}

// Whether a plan's two runs first differ in just this way, or with none, never do.
pub spec fn is_verdict<C: Computation>(
  computation: C,
  plan: Plan<C.Input>,
  verdict: Difference<C.Observation>?,
) -> Bool {
  size = plan.continuation.size
  found = verdict else return agrees(computation, plan, size + 1)
  found.hidden_for <= size
    and agrees(computation, plan, found.hidden_for)
    and identical(expected_at(computation, plan, found.hidden_for), some(found.expected))
    and identical(actual_at(computation, plan, found.hidden_for), some(found.actual))
    and found.actual != found.expected
}

// Whether a plan's two runs show the same at the first `places` places from its save point on.
pub spec fn agrees<C: Computation>(computation: C, plan: Plan<C.Input>, places: Int) -> Bool {
  every count in 0..places {
    actual_at(computation, plan, count) == expected_at(computation, plan, count)
  }
}

// What a plan's uninterrupted run shows after `count` inputs of its continuation.
pub spec fn expected_at<C: Computation>(
  computation: C,
  plan: Plan<C.Input>,
  count: Int,
) -> Outcome<C.Observation>? {
  if not (0 <= count <= plan.continuation.size) { return none }
  shown_after(computation, reached(computation, plan.lead_in), plan.continuation[..count])
}

// What its interrupted run shows there.
pub spec fn actual_at<C: Computation>(
  computation: C,
  plan: Plan<C.Input>,
  count: Int,
) -> Outcome<C.Observation>? {
  if not (0 <= count <= plan.continuation.size) { return none }
  arrived = before_save(computation, plan.lead_in, plan.saving)
  shown_by(computation, interrupted(computation, arrived, plan.saving), plan.continuation[..count])
}

// Whether these are what a plan's uninterrupted run shows, from its save point on.
pub spec fn is_expected<C: Computation>(
  computation: C,
  plan: Plan<C.Input>,
  expected: [Outcome<C.Observation>],
) -> Bool {
  expected.size == plan.continuation.size + 1 and every count in 0..expected.size {
    identical(expected_at(computation, plan, count), some(due(expected, count)))
  }
}

// What a run that's compared from some point on has to show after `count` inputs.
pub spec fn due<Observation: Owned + Copy>(
  expected: [Outcome<Observation>],
  count: Int,
) -> Outcome<Observation> {
  require 0 <= count < expected.size

  if count == 0 and expected[0] is :step_failed(_, seen) {
    :observed(seen)
  } else {
    expected[count]
  }
}

// The state that the inputs lead to from the start.
pub spec fn reached<C: Computation>(computation: C, inputs: [C.Input]) -> C.State? {
  state_after(computation, started(computation), inputs)
}

// The state that the inputs lead to.
pub spec fn state_after<C: Computation>(
  computation: C,
  state: C.State?,
  inputs: [C.Input],
) -> C.State? {
  last = inputs.last() else return state
  stepped(computation, try state_after(computation, state, inputs[..inputs.size - 1]), last)
}

// What a run shows once it has taken the inputs.
pub spec fn shown_after<C: Computation>(
  computation: C,
  state: C.State?,
  inputs: [C.Input],
) -> Outcome<C.Observation>? {
  opaque

  claim result is none | some(:observed(_) | :step_failed(_, _))

  last = inputs.last() else return observed(computation, try state)
  step_outcome(computation, try state_after(computation, state, inputs[..inputs.size - 1]), last)
}

// Whether these are what a run shows now, and after each input.
pub spec fn is_history<C: Computation>(
  computation: C,
  state: C.State?,
  inputs: [C.Input],
  outcomes: [Outcome<C.Observation>],
) -> Bool {
  outcomes.size == inputs.size + 1 and every count, outcome in outcomes {
    identical(shown_after(computation, state, inputs[..count]), some(outcome))
  }
}

// Whether these begin with what a run shows at its start, and after each input.
pub spec fn begins_history<C: Computation>(
  computation: C,
  inputs: [C.Input],
  outcomes: [Outcome<C.Observation>],
) -> Bool {
  outcomes.size > inputs.size and every count in 0..=inputs.size {
    identical(
      shown_after(computation, started(computation), inputs[..count]),
      some(outcomes[count]),
    )
  }
}

// A run that has been interrupted goes on, unless a save or a restore failed.
pub type Run<C: Computation> = going(C.State) | broken(Breakdown)

// What one interruption leaves. A save that isn't allowed is left out, along with its restore.
pub spec fn interrupted<C: Computation>(computation: C, run: Run<C>?, saving: Saving) -> Run<C>? {
  match saving {
    :resume | :resume_after(_) | :resume_after_saves(_) => resumed(computation, run, 1)
    :resume_repeatedly(times) => resumed(computation, run, times)
    :save_repeatedly(times) => resumed(computation, saved(computation, run, times - 1), 1)
    :save_and_continue => saved(computation, run, 1)
  }
}

// After it has been saved some times, and not restored.
pub spec fn saved<C: Computation>(computation: C, run: Run<C>?, times: Int) -> Run<C>? {
  some(:going(state)) = run else return run
  if times <= 0 {
    run
  } else {
    saved(computation, saved_once(computation, state), times - 1)
  }
}

// After it has been saved and restored some times.
pub spec fn resumed<C: Computation>(computation: C, run: Run<C>?, times: Int) -> Run<C>? {
  some(:going(state)) = run else return run
  if times <= 0 {
    run
  } else {
    resumed(computation, resumed_once(computation, state), times - 1)
  }
}

// After it has gone on from point `from` to the end of the inputs, and been interrupted at each of
// the points on the way.
pub spec fn played<C: Computation>(
  computation: C,
  run: Run<C>?,
  inputs: [C.Input],
  from: Int,
  points: [Size],
  saving: Saving,
) -> Run<C>? {
  decreases points.size

  some(:going(state)) = run else return run
  until = points.first() else inputs.size
  if not (0 <= from <= until <= inputs.size) { return none }
  arrived = Run<C>.going(try state_after(computation, state, inputs[from..until]))
  if points.is_empty() { return arrived }
  played(computation, interrupted(computation, arrived, saving), inputs, until, points[1..], saving)
}

// A plan's interrupted run, as it arrives at its save point.
pub spec fn before_save<C: Computation>(
  computation: C,
  lead_in: [C.Input],
  saving: Saving,
) -> Run<C>? {
  run = Run<C>.going(try started(computation))
  match saving {
    :resume_after(points) => played(computation, run, lead_in, 0, points, :resume)
    :resume_after_saves(points) => played(computation, run, lead_in, 0, points, :save_and_continue)
    else => played(computation, run, lead_in, 0, [], :resume)
  }
}

// What an interrupted run shows once it has taken the inputs.
pub spec fn shown_by<C: Computation>(
  computation: C,
  run: Run<C>?,
  inputs: [C.Input],
) -> Outcome<C.Observation>? {
  match try run {
    :going(state) => shown_after(computation, state, inputs)
    :broken(:in_save(problem)) => :save_failed(problem.message)
    :broken(:in_restore(problem)) => :restore_failed(problem.message)
  }
}

pub fn started<C: Computation>(computation: C) -> C.State? { computation.start() }

fn saved_once<C: Computation>(computation: C, state: C.State) -> Run<C>? {
  var next = try computation.duplicate(state)
  if not computation.allows_saving(state) { return :going(next) }
  _ = computation.save(edit next) catch problem { return :broken(:in_save(problem)) }
  :going(next)
}

fn resumed_once<C: Computation>(computation: C, state: C.State) -> Run<C>? {
  var next = try computation.duplicate(state)
  if not computation.allows_saving(state) { return :going(next) }
  form = computation.save(edit next) catch problem { return :broken(:in_save(problem)) }
  restored = computation.restore(form) catch problem { return :broken(:in_restore(problem)) }
  :going(restored)
}

pub fn allowed<C: Computation>(computation: C, state: C.State) -> Bool? {
  computation.allows_saving(state)
}

fn observed<C: Computation>(computation: C, state: C.State) -> Outcome<C.Observation>? {
  :observed(computation.observe(state))
}

fn stepped<C: Computation>(computation: C, state: C.State, input: C.Input) -> C.State? {
  var next = try computation.duplicate(state)
  computation.step(edit next, input) catch _ {}
  next
}

fn step_outcome<C: Computation>(
  computation: C,
  state: C.State,
  input: C.Input,
) -> Outcome<C.Observation>? {
  var next = try computation.duplicate(state)
  computation.step(edit next, input) catch problem {
    return :step_failed(problem.message, computation.observe(next))
  }

  :observed(computation.observe(next))
}

// A run that's picked up at a point shows what the whole run does from there.
pub proof fn history_from<C: Computation>(
  computation: C,
  plan: Plan<C.Input>,
  inputs: [C.Input],
  history: [Outcome<C.Observation>],
) {
  require is_plain(computation)
  require identical(inputs, plan.lead_in + plan.continuation)
  require is_history(computation, started(computation), inputs, history)
  claim is_expected(computation, plan, history[plan.lead_in.size..])

  point = plan.lead_in.size
  prove every count in 0..=plan.continuation.size {
    identical(expected_at(computation, plan, count), some(due(history[point..], count)))
  } by {
    prove identical(inputs[..point + count], plan.lead_in + plan.continuation[..count])
    shows_the_same(computation, plan, count)
  }
}

// The other way round.
pub proof fn history_joined<C: Computation>(
  computation: C,
  plan: Plan<C.Input>,
  before: [Outcome<C.Observation>],
  after: [Outcome<C.Observation>],
) {
  require is_plain(computation), after.size == plan.continuation.size
  require is_history(computation, started(computation), plan.lead_in, before)
  require every count, outcome in after {
    identical(expected_at(computation, plan, count + 1), some(outcome))
  }

  spec inputs = plan.lead_in + plan.continuation
  claim is_history(computation, started(computation), inputs, before + after)

  prove every count, outcome in before + after {
    identical(shown_after(computation, started(computation), inputs[..count]), some(outcome))
  } by {
    if count > plan.lead_in.size { shows_the_same(computation, plan, count - plan.lead_in.size) }
  }
}

// A plan that's cut short at its first difference still has that one, and the start of its history.
pub proof fn ends_at_difference<C: Computation>(
  computation: C,
  plan: Plan<C.Input>,
  short: Plan<C.Input>,
  difference: Difference<C.Observation>,
  history: [Outcome<C.Observation>],
) {
  require is_verdict(computation, plan, difference)
  require is_history(computation, started(computation), plan.lead_in + plan.continuation, history)
  require identical(short, Plan {
    ..plan,
    continuation: plan.continuation[..difference.hidden_for],
  })

  spec inputs = short.lead_in + short.continuation
  claim first_differs_at_end(computation, short, difference)
  claim is_history(computation, started(computation), inputs, history[..inputs.size + 1])
}

// A run can be picked up at its first interruption.
pub proof fn played_from_first<C: Computation>(
  computation: C,
  start: C.State,
  state: C.State,
  inputs: [C.Input],
  points: [Size],
  saving: Saving,
) {
  spec first = points.first() else inputs.size

  require first <= inputs.size
  require identical(state_after(computation, start, inputs[..first]), some(state))

  claim identical(
    played(computation, :going(state), inputs, first, points, saving),
    played(computation, :going(start), inputs, 0, points, saving),
  )
}

// A run that comes to its save point unsaved, and can't be saved there, is the uninterrupted one.
pub proof fn stays_unsaved<C: Computation>(computation: C, plan: Plan<C.Input>, state: C.State) {
  require is_plain(computation), allowed(computation, state) == some(false)
  require identical(reached(computation, plan.lead_in), some(state))
  require identical(before_save(computation, plan.lead_in, plan.saving), some(:going(state)))
  claim every count in 0..=plan.continuation.size {
    identical(actual_at(computation, plan, count), expected_at(computation, plan, count))
  }

  match plan.saving {
    :resume_repeatedly(times) => stays_put(computation, state, times)
    :save_repeatedly(times) => stays_put(computation, state, times - 1)
    else => {}
  }

  stays_put(computation, state, 1)
}

proof fn stays_put<C: Computation>(computation: C, state: C.State, times: Int) {
  require is_plain(computation), allowed(computation, state) == some(false)
  claim identical(saved(computation, :going(state), times), some(:going(state)))
  claim identical(resumed(computation, :going(state), times), some(:going(state)))

  if times > 0 { stays_put(computation, state, times - 1) }
}

proof fn shows_the_same<C: Computation>(computation: C, plan: Plan<C.Input>, count: Int) {
  require is_plain(computation), 0 <= count <= plan.continuation.size

  spec inputs = plan.lead_in + plan.continuation[..count]
  spec whole = shown_after(computation, started(computation), inputs)
  spec expected = expected_at(computation, plan, count)
  claim if count > 0 { identical(expected, whole) }
  claim if count == 0 and whole is some(:observed(seen) | :step_failed(_, seen)) {
    identical(expected, some(:observed(seen)))
  }

  if count > 0 {
    goes_on(computation, started(computation), plan.lead_in, plan.continuation[..count - 1])
  }
}

pub proof fn goes_on<C: Computation>(
  computation: C,
  state: C.State?,
  first: [C.Input],
  then: [C.Input],
) {
  claim identical(
    state_after(computation, state_after(computation, state, first), then),
    state_after(computation, state, first + then),
  )

  if then.size > 0 { goes_on(computation, state, first, then[..then.size - 1]) }
}
