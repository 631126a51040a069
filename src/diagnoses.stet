// Boils a check's report down to its causes.

import ./causes { Cause }
import ./computations { Computation }
import ./controls { Disagreement }
import ./cutting { CutDown }
import ./findings
import ./options { Options }
import ./reports { Report }
import ./search
import ./wording

// It only has causes if its report is unsafe. Those with the most points come first, except that
// those whose replays vary come last.
pub data Diagnosis<Input: Owned + Copy, Observation: Owned + Copy> {
  report: Report<Input, Observation>,
  causes: List<Cause<Input, Observation>>,
}

Diagnosis<Input: Owned + Copy + Shown, Observation: Owned + Copy + Equal + Shown> is Shown {
  fn text(self) -> Text {
    if @report is :unsafe(stretches) { wording.diagnosed(stretches, @causes) } else { "{@report}" }
  }
}

pub fn diagnose<C: Computation>(
  computation: C,
  scripts: [List<C.Input>],
  continuations: [List<C.Input>],
  options: Options,
) -> Diagnosis<C.Input, C.Observation> fails Disagreement<C.Input, C.Observation> {
  checked = search.check(computation, scripts, continuations, options)
  :unsafe(stretches) = checked.report else return Diagnosis { report: checked.report, causes: [] }

  var found = List<Cause<C.Input, C.Observation>>(), cut = List<CutDown<C>>()
  for stretch in stretches {
    if not findings.is_steady(stretch) {
      found.push(causes.of_unsteady(stretch))
      continue
    }

    for at, failure in stretch.failures {
      if at == 0 or not cutting.is_one_cut_from(failure, stretch.failures[at - 1]) {
        cut.push(cutting.cut_down(computation, failure, options.confirmations))
      }

      found.push(causes.of_failure(stretch.script, failure, cut[cut.size - 1].failure))
    }
  }

  // Something outside may have changed while all that went on.
  for smallest in cut { smallest.rerun(computation) }
  checked.rerun(computation)
  Diagnosis { report: checked.report, causes: causes.merge(found) }
}
