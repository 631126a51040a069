// What a script shows when it's left alone, and where it may be saved.

import ./computations { Computation }
import ./controls { Disagreement, is_with_itself }
import ./meaning { is_history, is_plain, started }
import ./runs { Outcome }

// Both lists have an item for each point.
pub data Survey<C: Computation> { baseline: List<Outcome<C.Observation>>, is_allowed: List<Bool> }

pub spec fn is_true<C: Computation>(
  computation: C,
  script: [C.Input],
  baseline: [Outcome<C.Observation>],
  is_allowed: [Bool],
) -> Bool {
  is_history(computation, started(computation), script, baseline)
    and is_allowed.size == script.size + 1
    and every point, answer in is_allowed {
      answer == meaning.is_allowed_at(computation, script, point)
    }
}

// As with any baseline, a second run has to show what the first did. Only the first is asked where
// saving is allowed.
pub fn make<C: Computation>(computation: C, script: [C.Input]) -> Survey<C>
    fails Disagreement<C.Input, C.Observation> {
  claim if is_plain(computation) and succeeds {
    is_true(computation, script, result.baseline, result.is_allowed)
  }

  claim if is_plain(computation) and fails found { is_with_itself(found) }

  survey = first_run(computation, script)
  controls.rerun(computation, script, survey.baseline)
  survey
}

fn first_run<C: Computation>(computation: C, script: [C.Input]) -> Survey<C> {
  claim if is_plain(computation) {
    is_true(computation, script, result.baseline, result.is_allowed)
  }

  var state = computation.start()
  var baseline: List<Outcome<C.Observation>> = [:observed(computation.observe(state))]
  var is_allowed: List<Bool> = [computation.allows_saving(state)]
  for done, input in script {
    invariant if is_plain(computation) {
      identical(meaning.reached(computation, script[..done]), some(state))
        and is_true(computation, script[..done], baseline, is_allowed)
    }

    baseline.push(runs.advance(computation, edit state, input))
    is_allowed.push(computation.allows_saving(state))
  }

  Survey { baseline, is_allowed }
}
