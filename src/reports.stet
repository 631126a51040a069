// The verdict of a check.

import ./findings { Failure, Stretch }
import ./runs { Difference }
import ./surveys { Disagreement }
import ./trials { Trial }
import ./wording

pub type Report<Input: Owned + Copy, Observation: Owned + Copy> =
  | safe  // No run that was tried showed a difference.
  | unsafe(List<Stretch<Input, Observation>>)
  | nondeterministic(Disagreement<Input, Observation>)
  // The only differences were ones that no replay showed again, so they can't be blamed on saving.
  | inconclusive(Trial<Input>, Difference<Observation>)

// The stretches where saving is unsafe.
pub fn Report.stretches(self) -> [Stretch<Input, Observation>] {
  claim if self is :unsafe(all) { identical(result, all) } else { result.is_empty() }

  if self is :unsafe(stretches) { stretches } else { [] }
}

// The failures of all the stretches.
pub fn Report.failures(self) -> List<Failure<Input, Observation>> {
  @stretches().flat_map(stretch => stretch.failures)
}

Report<Input: Owned + Copy + Shown, Observation: Owned + Copy + Equal + Shown> is Shown {
  fn text(self) -> Text {
    match self {
      :safe => wording.safe
      :unsafe(stretches) => wording.unsafe(stretches)
      :nondeterministic(disagreement) => wording.nondeterministic(disagreement)
      :inconclusive(trial, difference) => wording.inconclusive(trial, difference)
    }
  }
}
