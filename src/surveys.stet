// What a script shows when it's left alone, and where it may be saved.

import ./computations { Computation }
import ./controls { Disagreement, is_with_itself }
import ./meaning { is_history, is_plain, started }
import ./runs { Outcome }

// Both lists have an item for each point.
pub data Survey<C: Computation> { baseline: List<Outcome<C.Observation>>, is_allowed: List<Bool> }

// As with any baseline, a second run has to show what the first did. Only the first is asked where
// saving is allowed.
pub fn make<C: Computation>(computation: C, script: [C.Input]) -> Survey<C>
    fails Disagreement<C.Input, C.Observation> {
  survey = first_run(computation, script)
  controls.rerun(computation, script, survey.baseline)
  survey
}

fn first_run<C: Computation>(computation: C, script: [C.Input]) -> Survey<C> {
  var state = computation.start()
  var baseline: List<Outcome<C.Observation>> = [:observed(computation.observe(state))]
  var is_allowed: List<Bool> = [computation.allows_saving(state)]
  for input in script {
    baseline.push(runs.advance(computation, edit state, input))
    is_allowed.push(computation.allows_saving(state))
  }

  Survey { baseline, is_allowed }
}
