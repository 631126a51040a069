// Boils a check's report down to its causes.

import ./causes { Cause }
import ./checks { Checked }
import ./computations { Computation }
import ./cutting { CutDown }
import ./findings { Failure }
import ./flukes { Flukes }
import ./meaning { is_plain }
import ./options { Options }
import ./precedents { Precedents }
import ./reports { Report }
import ./surveys { Disagreement, is_with_itself }
import ./wording

// It only has causes if its report is unsafe. Those with the most points come first, except that
// those whose replays vary come last.
pub data Diagnosis<Input: Owned + Copy, Observation: Owned + Copy> {
  report: Report<Input, Observation>,
  causes: List<Cause<Input, Observation>>,
}

Diagnosis<Input: Owned + Copy + Shown, Observation: Owned + Copy + Equal + Shown> is Shown {
  fn text(self) -> Text {
    if @report is :unsafe(stretches) { wording.diagnosed(stretches, @causes) } else { "{@report}" }
  }
}

pub fn diagnose<C: Computation>(
  computation: C,
  scripts: [List<C.Input>],
  continuations: [List<C.Input>],
  options: Options,
) -> Diagnosis<C.Input, C.Observation> fails Disagreement<C.Input, C.Observation> {
  claim if is_plain(computation) and succeeds {
    every cause in result.causes { causes.is_real(computation, cause) }
  }

  claim if succeeds {
    result.causes.sum(cause => cause.failures.size)
      == result.report.stretches().sum(stretch => stretch.failures.size)
  }

  claim if succeeds { result.report is :unsafe(_) or result.causes.is_empty() }
  claim if succeeds { result.report is not :nondeterministic(_) }
  claim if is_plain(computation) and fails found { is_with_itself(found) }

  var checked = checks.check(computation, scripts, continuations, options)
  loop {
    invariant if is_plain(computation) { checked.is_sound(computation) }
    invariant checked.report is not :nondeterministic(_)

    if checked.report is not :unsafe(_) { return Diagnosis { report: checked.report, causes: [] } }
    boiled = boil_down(computation, checked)
    varied = scripts_that_vary(computation, checked, boiled)
    if varied.is_empty() {
      // Something outside may have changed while all that went on.
      for smallest in boiled.cut { smallest.rerun(computation) }
      checked.rerun(computation)
      return Diagnosis { report: checked.report, causes: boiled.causes }
    }

    checked.note_variation(computation, varied)
  }
}

data Boiled<C: Computation> {
  causes: List<Cause<C.Input, C.Observation>> = [],
  cut: List<CutDown<C>> = [],         // Kept so that their uninterrupted runs can be made again.
  flukes: Map<Size, Flukes> = Map(),  // Those in each script's cuts.
}

spec fn Boiled.is_real(self, computation: C) -> Bool {
  (every cause in @causes { causes.is_real(computation, cause) })
    and every smallest in @cut { smallest.is_true(computation) }
}

fn boil_down<C: Computation>(computation: C, checked: Checked<C>) -> Boiled<C>
    fails Disagreement<C.Input, C.Observation> {
  claim if checked.is_sound(computation) and succeeds { result.is_real(computation) }
  claim if succeeds {
    result.causes.sum(cause => cause.failures.size)
      == checked.report.stretches().sum(stretch => stretch.failures.size)
  }

  claim if checked.is_sound(computation) and fails found { is_with_itself(found) }

  stretches = checked.report.stretches()
  var boiled = Boiled<C> {}, long_trials = Precedents<C>.new()
  for done, stretch in stretches {
    invariant if checked.is_sound(computation) {
      boiled.is_real(computation) and long_trials.are_real(computation)
    }

    invariant boiled.causes.sum(cause => cause.failures.size)
      == stretches[..done].sum(each => each.failures.size)

    // Another script's cuts may have had fewer replays.
    if done > 0 and stretches[done - 1].script != stretch.script { long_trials = Precedents.new() }

    if not findings.is_steady(stretch) {
      boiled.causes.push(causes.of_unsteady(stretch))
      continue
    }

    var at = 0
    while at < stretch.failures.size {
      invariant if checked.is_sound(computation) {
        boiled.is_real(computation) and long_trials.are_real(computation)
      }

      invariant 0 <= at <= stretch.failures.size
        and boiled.causes.sum(cause => cause.failures.size)
          == stretches[..done].sum(each => each.failures.size) + at

      row = precedents.first_row(stretch.failures[at..])
      boiled.add_row(computation, checked, stretch.script, row, edit long_trials)
      at += row.size
    }
  }

  Boiled { ..boiled, causes: causes.merge(boiled.causes) }
}

// Adds a cause for each of a script's failures in a row, which all come down to the same trial.
fn Boiled.add_row(
  edit self,
  computation: C,
  checked: Checked<C>,
  script: Size,
  row: [Failure<C.Input, C.Observation>],
  edit long_trials: Precedents<C>,
) fails Disagreement<C.Input, C.Observation> {
  require not row.is_empty()
  spec is_ready = is_plain(computation)
    and (old self).is_real(computation)
    and (old long_trials).are_real(computation)
    and precedents.is_real(computation, row[0])
  claim if is_ready and succeeds { @is_real(computation) and long_trials.are_real(computation) }
  claim if succeeds {
    @causes.sum(cause => cause.failures.size)
      == (old @causes).sum(cause => cause.failures.size) + row.size
  }

  claim if is_ready and fails found { is_with_itself(found) }

  var cutter = cutting.begin(computation, row[0], checked.replays_due(script))
  allowed_before = checked.allowed_before(script, row[0].trial.save_point)
  smallest = long_trials.join(row, allowed_before, edit cutter) else {
    cut = cutter.cut_down()
    failure = cut.failure()
    long_trials.note(failure, latest: row[row.size - 1].trial)
    @cut.push(cut)
    failure
  }

  @flukes.get_or_insert(script, Flukes.new()).add(cutter.flukes)
  for failure in row { @causes.push(causes.of_failure(script, failure, smallest)) }
}

// Returns the scripts whose replays the check didn't see vary, and the diagnosis has.
fn scripts_that_vary<C: Computation>(
  computation: C,
  checked: Checked<C>,
  boiled: Boiled<C>,
) -> List<Size> fails Disagreement<C.Input, C.Observation> {
  claim if is_plain(computation) and fails found { is_with_itself(found) }

  var varied = boiled.flukes.keys().filter(script => boiled.flukes[script].show_variation())

  // A cause that several scripts share has its trial from just one, and has to do for them all.
  for cause in boiled.causes {
    if not cause.is_steady { continue }
    scripts = cause.places.map(place => place.script)
    wary = scripts.first_where(script => checked.has_varied(script)) else continue
    if scripts.all(script => checked.has_varied(script)) { continue }
    survey = surveys.make(computation, cause.trial.inputs())
    shared = CutDown { trial: cause.trial, difference: cause.difference, survey }
    if not shared.is_steady(computation, checked.replays_due(wary)) { varied.extend(scripts) }
  }

  varied.filter(script => not checked.has_varied(script))
}
