// Boils a check's report down to its causes.

import ./causes { Cause }
import ./computations { Computation }
import ./controls { Disagreement, is_with_itself }
import ./cutting { CutDown }
import ./findings
import ./meaning { is_plain }
import ./options { Options }
import ./reports { Report }
import ./search { Checked }
import ./surveys
import ./wording

// It only has causes if its report is unsafe. Those with the most points come first, except that
// those whose replays vary come last.
pub data Diagnosis<Input: Owned + Copy, Observation: Owned + Copy> {
  report: Report<Input, Observation>,
  causes: List<Cause<Input, Observation>>,
}

Diagnosis<Input: Owned + Copy + Shown, Observation: Owned + Copy + Equal + Shown> is Shown {
  fn text(self) -> Text {
    if @report is :unsafe(stretches) { wording.diagnosed(stretches, @causes) } else { "{@report}" }
  }
}

pub fn diagnose<C: Computation>(
  computation: C,
  scripts: [List<C.Input>],
  continuations: [List<C.Input>],
  options: Options,
) -> Diagnosis<C.Input, C.Observation> fails Disagreement<C.Input, C.Observation> {
  claim if is_plain(computation) and succeeds {
    every cause in result.causes { causes.is_real(computation, cause) }
  }

  claim if succeeds {
    result.causes.sum(cause => cause.failures.size)
      == result.report.stretches().sum(stretch => stretch.failures.size)
  }

  claim if succeeds { result.report is :unsafe(_) or result.causes.is_empty() }
  claim if succeeds { result.report is not :nondeterministic(_) }
  claim if is_plain(computation) and fails found { is_with_itself(found) }

  var checked = search.check(computation, scripts, continuations, options)
  loop {
    invariant if is_plain(computation) { checked.is_sound(computation) }
    invariant checked.report is not :nondeterministic(_)

    if checked.report is not :unsafe(_) { return Diagnosis { report: checked.report, causes: [] } }
    boiled = boil_down(computation, checked)
    varied = scripts_that_vary(computation, checked, boiled)
    if varied.is_empty() {
      // Something outside may have changed while all that went on.
      for smallest in boiled.cut { smallest.rerun(computation) }
      checked.rerun(computation)
      return Diagnosis { report: checked.report, causes: boiled.causes }
    }

    checked.note_variation(computation, varied)
  }
}

data Boiled<C: Computation> {
  causes: List<Cause<C.Input, C.Observation>> = [],
  cut: List<CutDown<C>> = [],
  flukes: Map<Size, Int> = Map(),  // How many differences didn't repeat, in each script's cuts.
}

spec fn Boiled.is_real(self, computation: C) -> Bool {
  (every cause in @causes { causes.is_real(computation, cause) })
    and every smallest in @cut { smallest.is_true(computation) }
}

fn boil_down<C: Computation>(computation: C, checked: Checked<C>) -> Boiled<C>
    fails Disagreement<C.Input, C.Observation> {
  claim if checked.is_sound(computation) and succeeds { result.is_real(computation) }
  claim if succeeds {
    result.causes.sum(cause => cause.failures.size)
      == checked.report.stretches().sum(stretch => stretch.failures.size)
  }

  claim if checked.is_sound(computation) and fails found { is_with_itself(found) }

  stretches = checked.report.stretches()
  var boiled = Boiled<C> {}
  for done, stretch in stretches {
    invariant if checked.is_sound(computation) { boiled.is_real(computation) }
    invariant boiled.causes.sum(cause => cause.failures.size)
      == stretches[..done].sum(each => each.failures.size)

    if not findings.is_steady(stretch) {
      boiled.causes.push(causes.of_unsteady(stretch))
      continue
    }

    for at, failure in stretch.failures {
      invariant if checked.is_sound(computation) { boiled.is_real(computation) }
      invariant boiled.causes.sum(cause => cause.failures.size)
        == stretches[..done].sum(each => each.failures.size) + at

      if at == 0 or not cutting.is_one_cut_from(failure, stretch.failures[at - 1]) {
        smallest = cutting.cut_down(computation, failure, checked.replays_due(stretch.script))
        boiled.flukes.get_or_insert(stretch.script, 0) += smallest.flukes
        boiled.cut.push(smallest)
      }

      example = boiled.cut[boiled.cut.size - 1].failure
      boiled.causes.push(causes.of_failure(stretch.script, failure, example))
    }
  }

  Boiled { ..boiled, causes: causes.merge(boiled.causes) }
}

// Returns the scripts whose replays the check didn't see vary, and the diagnosis has.
fn scripts_that_vary<C: Computation>(
  computation: C,
  checked: Checked<C>,
  boiled: Boiled<C>,
) -> List<Size> fails Disagreement<C.Input, C.Observation> {
  claim if is_plain(computation) and fails found { is_with_itself(found) }

  // As in a check, one fluke may be an accident.
  var varied = boiled.flukes.keys().filter(script => boiled.flukes[script] >= 2)

  // A cause that several scripts share has its trial from just one, and has to do for them all.
  for cause in boiled.causes {
    if not cause.is_steady { continue }
    scripts = cause.places.map(place => place.script)
    wary = scripts.first_where(script => checked.has_varied(script)) else continue
    if scripts.all(script => checked.has_varied(script)) { continue }
    survey = surveys.make(computation, cause.trial.inputs())
    replays = checked.replays_due(wary)
    if not cutting.is_steady(computation, cause.trial, cause.difference, survey, replays) {
      varied.extend(scripts)
    }
  }

  varied.filter(script => not checked.has_varied(script))
}
