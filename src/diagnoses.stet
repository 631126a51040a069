// Boils a check's report down to its causes.

import ./causes { Cause }
import ./computations { Computation }
import ./controls { Disagreement, is_with_itself }
import ./cutting { CutDown }
import ./findings
import ./meaning { is_plain }
import ./options { Options }
import ./reports { Report }
import ./search
import ./trials { plan_of }
import ./wording

// It only has causes if its report is unsafe. Those with the most points come first, except that
// those whose replays vary come last.
pub data Diagnosis<Input: Owned + Copy, Observation: Owned + Copy> {
  report: Report<Input, Observation>,
  causes: List<Cause<Input, Observation>>,
}

Diagnosis<Input: Owned + Copy + Shown, Observation: Owned + Copy + Equal + Shown> is Shown {
  fn text(self) -> Text {
    if @report is :unsafe(stretches) { wording.diagnosed(stretches, @causes) } else { "{@report}" }
  }
}

pub fn diagnose<C: Computation>(
  computation: C,
  scripts: [List<C.Input>],
  continuations: [List<C.Input>],
  options: Options,
) -> Diagnosis<C.Input, C.Observation> fails Disagreement<C.Input, C.Observation> {
  claim if is_plain(computation) and succeeds {
    every cause in result.causes { causes.is_real(computation, cause) }
  }

  claim if succeeds {
    result.causes.sum(cause => cause.failures.size)
      == result.report.stretches().sum(stretch => stretch.failures.size)
  }

  claim if succeeds { result.report is :unsafe(_) or result.causes.is_empty() }
  claim if succeeds { result.report is not :nondeterministic(_) }
  claim if is_plain(computation) and fails found { is_with_itself(found) }

  checked = search.check(computation, scripts, continuations, options)
  :unsafe(stretches) = checked.report else return Diagnosis { report: checked.report, causes: [] }

  var found = List<Cause<C.Input, C.Observation>>(), cut = List<CutDown<C>>()
  for done, stretch in stretches {
    invariant if is_plain(computation) { are_real(computation, found, cut) }
    invariant found.sum(cause => cause.failures.size)
      == stretches[..done].sum(each => each.failures.size)

    prove if is_plain(computation) {
      every failure in stretch.failures {
        failure.is_steady
          and meaning.first_differs_at_end(computation, plan_of(failure.trial), failure.difference)
      }
    }

    if not findings.is_steady(stretch) {
      found.push(causes.of_unsteady(stretch))
      continue
    }

    for at, failure in stretch.failures {
      invariant if is_plain(computation) { are_real(computation, found, cut) }
      invariant found.sum(cause => cause.failures.size)
        == stretches[..done].sum(each => each.failures.size) + at

      if at == 0 or not cutting.is_one_cut_from(failure, stretch.failures[at - 1]) {
        cut.push(cutting.cut_down(computation, failure, options.confirmations))
      }

      found.push(causes.of_failure(stretch.script, failure, cut[cut.size - 1].failure))
    }
  }

  // Something outside may have changed while all that went on.
  for smallest in cut { smallest.rerun(computation) }
  checked.rerun(computation)
  Diagnosis { report: checked.report, causes: causes.merge(found) }
}

spec fn are_real<C: Computation>(
  computation: C,
  found: [Cause<C.Input, C.Observation>],
  cut: [CutDown<C>],
) -> Bool {
  (every cause in found { causes.is_real(computation, cause) })
    and every smallest in cut { smallest.is_true(computation) }
}
