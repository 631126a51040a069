// Uninterrupted runs, which have to agree with each other. Unless they do, a difference in an
// interrupted run says nothing about saving. Any run is an uninterrupted one until its first save.
//
// They all have to agree on what they show. Whether saving is allowed is only asked where something
// depends on the answer: at each point of a survey's own runs, and just before a run's first save.
// A run that's only made to be compared is never saved, so it isn't slowed down by the question.

import ./computations { Computation }
import ./meaning { begins_history, is_history, is_plain, started }
import ./runs { Outcome }
import ./savings { Asked }

// Two uninterrupted runs took these inputs from the start, and then showed different things, or
// gave different answers on whether saving is allowed.
pub data Disagreement<Input: Owned, Observation: Owned> {
  inputs: List<Input>,
  first: Outcome<Observation>,
  second: Outcome<Observation>,

  // The first run's answer, if that's what they disagreed on. They then showed the same.
  first_allowed_saving: Bool? = none,
}

// Whether the runs showed the very same thing, which only differs from itself as a NaN does.
pub spec fn is_with_itself<Input: Owned, Observation: Owned + Equal>(
  found: Disagreement<Input, Observation>,
) -> Bool {
  identical(found.first, found.second) and found.first != found.second
}

// What some inputs show when their run is left alone, and where it may be saved.
// Both lists have an item for each point.
pub data Survey<C: Computation> { baseline: List<Outcome<C.Observation>>, is_allowed: List<Bool> }

pub spec fn Survey.is_true(self, computation: C, inputs: [C.Input]) -> Bool {
  is_history(computation, started(computation), inputs, @baseline)
    and @is_allowed.size == inputs.size + 1
    and every point, answer in @is_allowed {
      answer == meaning.is_allowed_at(computation, inputs, point)
    }
}

// Whether it's true as far as these inputs go.
pub spec fn Survey.begins_with(self, computation: C, inputs: [C.Input]) -> Bool {
  begins_history(computation, inputs, @baseline)
    and @is_allowed.size > inputs.size
    and every point in 0..=inputs.size {
      @is_allowed[point] == meaning.is_allowed_at(computation, inputs, point)
    }
}

// Returns the survey of one run, once a second has agreed with it.
pub fn make<C: Computation>(computation: C, inputs: [C.Input]) -> Survey<C>
    fails Disagreement<C.Input, C.Observation> {
  claim if is_plain(computation) and succeeds { result.is_true(computation, inputs) }
  claim if is_plain(computation) and fails found { is_with_itself(found) }

  survey = first_run(computation, inputs)
  survey.rerun(computation, inputs)
  survey
}

fn first_run<C: Computation>(computation: C, inputs: [C.Input]) -> Survey<C> {
  claim if is_plain(computation) { result.is_true(computation, inputs) }

  var state = computation.start()
  var survey = Survey<C> {
    baseline: [:observed(computation.observe(state))],
    is_allowed: [computation.allows_saving(state)],
  }

  for done, input in inputs {
    invariant if is_plain(computation) {
      identical(meaning.reached(computation, inputs[..done]), some(state))
        and survey.is_true(computation, inputs[..done])
    }

    survey.baseline.push(runs.advance(computation, edit state, input))
    survey.is_allowed.push(computation.allows_saving(state))
  }

  survey
}

// Makes one more run of its inputs, which has to agree at every point.
pub fn Survey.rerun(self, computation: C, inputs: [C.Input])
    fails Disagreement<C.Input, C.Observation> {
  claim if is_plain(computation) and @is_true(computation, inputs) and fails found {
    is_with_itself(found)
  }

  var state = @ask(computation, @reach(computation, []), []).into_state()
  for done, input in inputs {
    invariant if is_plain(computation) {
      identical(meaning.reached(computation, inputs[..done]), some(state))
    }

    second = runs.advance(computation, edit state, input)
    if second != @baseline[done + 1] {
      fail Disagreement { inputs: inputs[..done + 1], first: @baseline[done + 1], second }
    }

    @check_answer(inputs[..done + 1], computation.allows_saving(state))
  }
}

// Starts a run, and returns the state that some of the survey's first inputs lead to.
pub fn Survey.reach(self, computation: C, inputs: [C.Input]) -> C.State
    fails Disagreement<C.Input, C.Observation> {
  claim if is_plain(computation) and succeeds {
    identical(meaning.reached(computation, inputs), some(result))
  }

  claim if is_plain(computation)
      and begins_history(computation, inputs, @baseline)
      and fails found {
    is_with_itself(found)
  }

  state = runs.feed(computation, computation.start(), inputs)
  @check_arrival(inputs, :observed(computation.observe(state)))
  state
}

// A run that has taken those inputs again has to show what the survey has there.
pub fn Survey.check_arrival(self, inputs: [C.Input], second: Outcome<C.Observation>)
    fails Disagreement<C.Input, C.Observation> {
  first = runs.at_rest(@baseline[inputs.size])
  if first != second { fail Disagreement { inputs, first, second } }
}

// Asks a run that has taken the inputs, and was never saved, whether it allows saving.
pub fn Survey.ask(self, computation: C, take state: C.State, inputs: [C.Input]) -> Asked<C>
    fails Disagreement<C.Input, C.Observation> {
  claim if succeeds {
    result.is_true(computation) and identical(result.state, old state)
  }

  claim if is_plain(computation)
      and @begins_with(computation, inputs)
      and identical(meaning.reached(computation, inputs), some(old state)) {
    succeeds
  }

  asked = savings.ask(computation, state)
  @check_answer(inputs, asked.is_allowed)
  asked
}

fn Survey.check_answer(self, inputs: [C.Input], is_allowed: Bool)
    fails Disagreement<C.Input, C.Observation> {
  if is_allowed == @is_allowed[inputs.size] { return }
  shown = runs.at_rest(@baseline[inputs.size])
  fail Disagreement { inputs, first: shown, second: shown, first_allowed_saving: not is_allowed }
}

// The nearest earlier point that allows saving.
pub fn Survey.allowed_before(self, point: Size) -> Size? {
  @is_allowed[..point].find_last_where(is_allowed => is_allowed)
}

// The nearest later one.
pub fn Survey.allowed_after(self, point: Size) -> Size? {
  point + 1 + try @is_allowed[point + 1..].find(true)
}

// The survey of its first inputs.
pub fn Survey.cut_short(self, count: Size) -> Survey<C> {
  Survey { baseline: @baseline[..count + 1], is_allowed: @is_allowed[..count + 1] }
}

// Goes on with a run that has taken the lead-in, and is never saved. `earlier` has what another
// showed from there on, since these inputs needn't have a survey.
pub fn carry_on<C: Computation>(
  computation: C,
  take state: C.State,
  lead_in: [C.Input],
  inputs: [C.Input],
  earlier: [Outcome<C.Observation>],
) fails Disagreement<C.Input, C.Observation> {
  if runs.first_difference(computation, edit state, inputs, earlier) is some(found) {
    fail Disagreement {
      inputs: lead_in + inputs[..found.hidden_for],
      first: found.expected,
      second: found.actual,
    }
  }
}
