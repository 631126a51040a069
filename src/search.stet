// Looks for a failure at each point of each script.

import ./computations { Computation }
import ./findings { Failure, Stretch }
import ./reports { Report }
import ./runs { Outcome }
import ./trials

pub fn check<C: Computation>(
  computation: C,
  scripts: [List<C.Input>],
) -> Report<C.Input, C.Observation> {
  var stretches = List<Stretch<C.Input, C.Observation>>()
  for position, script in scripts {
    baseline = runs.outcomes(computation, computation.start(), script)
    search = Search<C> { computation, position, script: Frozen.of(copy script), baseline }
    stretches.append(search.stretches())
  }

  if stretches.is_empty() { :safe } else { :unsafe(stretches) }
}

// The search of one script.
type Search<C: Computation> {
  computation: read C,
  position: Size,
  script: Frozen<List<C.Input>>,
  baseline: List<Outcome<C.Observation>>,  // What an uninterrupted run shows at each point.
}

fn Search.stretches(self) -> List<Stretch<C.Input, C.Observation>> {
  by_point = List.filled_by(@baseline.size, point => @failure_at(point))
  findings.stretches(@position, @script, by_point)
}

fn Search.failure_at(self, point: Size) -> Failure<C.Input, C.Observation>? {
  trial = trials.along(@script, point)
  difference = try runs.play_trial(@computation, trial, @baseline[point..])
  Failure { trial: trials.cut_short(trial, difference.hidden_for), difference }
}
