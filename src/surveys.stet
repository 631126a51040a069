// What some inputs show when their run is left alone, and where it may be saved. Any run of them
// is an uninterrupted one until its first save, and has to agree on both.

import ./computations { Computation }
import ./controls { Disagreement, is_with_itself }
import ./meaning { begins_history, is_history, is_plain, started }
import ./runs { Outcome }
import ./savings { Asked }

// Both lists have an item for each point.
pub data Survey<C: Computation> { baseline: List<Outcome<C.Observation>>, is_allowed: List<Bool> }

pub spec fn Survey.is_true(self, computation: C, inputs: [C.Input]) -> Bool {
  is_history(computation, started(computation), inputs, @baseline)
    and @is_allowed.size == inputs.size + 1
    and every point, answer in @is_allowed {
      answer == meaning.is_allowed_at(computation, inputs, point)
    }
}

// Whether it's true as far as these inputs go.
pub spec fn Survey.begins_with(self, computation: C, inputs: [C.Input]) -> Bool {
  begins_history(computation, inputs, @baseline)
    and @is_allowed.size > inputs.size
    and every point in 0..=inputs.size {
      @is_allowed[point] == meaning.is_allowed_at(computation, inputs, point)
    }
}

// Returns the survey of one run, once a second has agreed with it.
pub fn make<C: Computation>(computation: C, inputs: [C.Input]) -> Survey<C>
    fails Disagreement<C.Input, C.Observation> {
  claim if is_plain(computation) and succeeds { result.is_true(computation, inputs) }
  claim if is_plain(computation) and fails found { is_with_itself(found) }

  survey = first_run(computation, inputs)
  survey.rerun(computation, inputs)
  survey
}

fn first_run<C: Computation>(computation: C, inputs: [C.Input]) -> Survey<C> {
  claim if is_plain(computation) { result.is_true(computation, inputs) }

  var state = computation.start()
  var survey = Survey<C> {
    baseline: [:observed(computation.observe(state))],
    is_allowed: [computation.allows_saving(state)],
  }

  for done, input in inputs {
    invariant if is_plain(computation) {
      identical(meaning.reached(computation, inputs[..done]), some(state))
        and survey.is_true(computation, inputs[..done])
    }

    survey.baseline.push(runs.advance(computation, edit state, input))
    survey.is_allowed.push(computation.allows_saving(state))
  }

  survey
}

// Makes one more run of its inputs, which has to agree at every point.
pub fn Survey.rerun(self, computation: C, inputs: [C.Input])
    fails Disagreement<C.Input, C.Observation> {
  claim if is_plain(computation) and @is_true(computation, inputs) and fails found {
    is_with_itself(found)
  }

  var state = @arrive(computation, computation.start(), []).into_state()
  for done, input in inputs {
    invariant if is_plain(computation) {
      identical(meaning.reached(computation, inputs[..done]), some(state))
    }

    second = runs.advance(computation, edit state, input)
    if second != @baseline[done + 1] {
      fail Disagreement { inputs: inputs[..done + 1], first: @baseline[done + 1], second }
    }

    @check_answer(inputs[..done + 1], computation.allows_saving(state))
  }
}

// Starts a run, and takes it through some of the survey's first inputs to where it may be saved.
pub fn Survey.reach(self, computation: C, inputs: [C.Input]) -> Asked<C>
    fails Disagreement<C.Input, C.Observation> {
  claim if is_plain(computation) and succeeds {
    result.is_true(computation)
      and identical(meaning.reached(computation, inputs), some(result.state))
  }

  claim if is_plain(computation) and @begins_with(computation, inputs) and fails found {
    is_with_itself(found)
  }

  @arrive(computation, runs.feed(computation, computation.start(), inputs), inputs)
}

// Asks a run that has taken the inputs, and was never saved, whether it allows saving.
pub fn Survey.arrive(self, computation: C, take state: C.State, inputs: [C.Input]) -> Asked<C>
    fails Disagreement<C.Input, C.Observation> {
  claim if succeeds {
    result.is_true(computation) and identical(result.state, old state)
  }

  claim if is_plain(computation)
      and @begins_with(computation, inputs)
      and identical(meaning.reached(computation, inputs), some(old state))
      and fails found {
    is_with_itself(found)
  }

  controls.check_arrival(inputs, @baseline, :observed(computation.observe(state)))
  asked = savings.ask(computation, state)
  @check_answer(inputs, asked.is_allowed)
  asked
}

fn Survey.check_answer(self, inputs: [C.Input], is_allowed: Bool)
    fails Disagreement<C.Input, C.Observation> {
  if is_allowed == @is_allowed[inputs.size] { return }
  shown = runs.at_rest(@baseline[inputs.size])
  fail Disagreement { inputs, first: shown, second: shown, first_allowed_saving: not is_allowed }
}

// The nearest earlier point that allows saving.
pub fn Survey.allowed_before(self, point: Size) -> Size? {
  @is_allowed[..point].find_last_where(is_allowed => is_allowed)
}

// The nearest later one.
pub fn Survey.allowed_after(self, point: Size) -> Size? {
  point + 1 + try @is_allowed[point + 1..].find(true)
}

// The survey of its first inputs.
pub fn Survey.cut_short(self, count: Size) -> Survey<C> {
  Survey { baseline: @baseline[..count + 1], is_allowed: @is_allowed[..count + 1] }
}
