// The verdict of a check.

import ./findings { Failure, Stretch }

pub type Report<Input: Owned + Copy, Observation: Owned + Copy> =
  | safe  // No run that was tried showed a difference.
  | unsafe(List<Stretch<Input, Observation>>)

// The stretches where saving is unsafe.
pub fn Report.stretches(self) -> [Stretch<Input, Observation>] {
  if self is :unsafe(stretches) { stretches } else { [] }
}

// The failures of all the stretches.
pub fn Report.failures(self) -> List<Failure<Input, Observation>> {
  @stretches().flat_map(stretch => stretch.failures)
}
