// Outlines of a report's stretches, for a test to compare.
import savecheck { Report, Saving }

// Each stretch's first and last points.
pub fn ends<Input: Owned + Copy, Observation: Owned + Copy>(
  report: Report<Input, Observation>,
) -> List<(Int, Int)> {
  report.stretches().map(each => (each.first, each.last))
}

pub fn ways_and_ends<Input: Owned + Copy, Observation: Owned + Copy>(
  report: Report<Input, Observation>,
) -> List<(Saving, Int, Int)> {
  report.stretches().map(each => (each.saving, each.first, each.last))
}

pub fn scripts_and_ends<Input: Owned + Copy, Observation: Owned + Copy>(
  report: Report<Input, Observation>,
) -> List<(Int, Int, Int)> {
  report.stretches().map(each => (each.script, each.first, each.last))
}
