// Finds what a computation forgets when it saves. It interrupts a run at each step, restores it
// from its own saved form, and compares what happens next with a run that was left alone.

pub module

import ./src/causes
import ./src/checks
import ./src/computations
import ./src/diagnoses
import ./src/findings
import ./src/interruptions
import ./src/meaning
import ./src/options
import ./src/reports
import ./src/runs
import ./src/savings
import ./src/surveys
import ./src/trials
import ./src/wording

// What you provide.
pub trait Computation = computations.Computation
pub type Problem = computations.Problem
pub type Options = options.Options
pub type Count = options.Count
pub type Repeats = savings.Repeats

// What you get back.
pub type Report<Input: Owned + Copy, Observation: Owned + Copy> = reports.Report<Input, Observation>

pub type Stretch<Input: Owned + Copy, Observation: Owned + Copy> =
  findings.Stretch<Input, Observation>

pub type Failure<Input: Owned + Copy, Observation: Owned + Copy> =
  findings.Failure<Input, Observation>

pub type Trial<Input: Owned + Copy> = trials.Trial<Input>
pub type Saving = savings.Saving
pub type Outcome<Observation: Owned> = runs.Outcome<Observation>
pub type Difference<Observation: Owned> = runs.Difference<Observation>
pub type Disagreement<Input: Owned, Observation: Owned> = surveys.Disagreement<Input, Observation>

pub type Diagnosis<Input: Owned + Copy, Observation: Owned + Copy> =
  diagnoses.Diagnosis<Input, Observation>

pub type Cause<Input: Owned + Copy, Observation: Owned + Copy> = causes.Cause<Input, Observation>
pub type Place = causes.Place

// The text of a safe report. A test that says `expect "{report}" == all_clear` prints the whole
// report when it fails.
pub const all_clear: Str = wording.safe

// Interrupts each script at every point, from before its first input to after its last, and reports
// where that changes what's observed later. From each point it tries the rest of the script, your
// `continuations`, and others that it makes up from the inputs in all of those.
// It skips the points that don't allow saving, and panics if that leaves none in any script.
pub fn check<C: Computation>(
  computation: C,
  scripts: [List<C.Input>],
  continuations: [List<C.Input>] = [],
  options: Options = Options {},
) -> Report<C.Input, C.Observation> {
  require not scripts.is_empty()  // With nothing to try, any save would pass as safe.

  // Each stretch is true of its script. Its failures are those of its own points, and each one's
  // runs agree until the end of its continuation, and then differ just as it says.
  claim if meaning.is_plain(computation) {
    every stretch in result.stretches() {
      stretch.script < scripts.size
        and findings.is_true(computation, scripts[stretch.script], stretch)
    }
  }

  // No failure is at a point that doesn't allow saving.
  claim if meaning.is_plain(computation) {
    every stretch in result.stretches() {
      every point in stretch.first..=stretch.last {
        meaning.is_allowed_at(computation, scripts[stretch.script], point)
      }
    }
  }

  // Every point is reported where saving is allowed, and changes something that the rest of its
  // script shows.
  claim if meaning.is_plain(computation) and result is not :nondeterministic(_) {
    every position, script in scripts {
      every point in 0..=script.size {
        if meaning.script_shows_loss(computation, script, point, options.repeats) {
          any stretch in result.stretches() {
            stretch.script == position and stretch.first <= point <= stretch.last
          }
        }
      }
    }
  }

  // Runs that can't vary aren't said to, unless an observation isn't equal to itself.
  claim if meaning.is_plain(computation) and result is :nondeterministic(found) {
    surveys.is_with_itself(found)
  }

  checked = checks.check(computation, scripts, continuations, options) catch disagreement {
    return :nondeterministic(disagreement)
  }

  take checked.report
}

// Makes a check, and boils its report down to causes. Each failure's trial is cut down, and those
// that come down to the same lead-in and way of saving are taken to be one mistake.
pub fn diagnose<C: Computation>(
  computation: C,
  scripts: [List<C.Input>],
  continuations: [List<C.Input>] = [],
  options: Options = Options {},
) -> Diagnosis<C.Input, C.Observation> {
  require not scripts.is_empty()

  // Each cause is steady. Its trial's runs agree until the end of its continuation, and then differ
  // just as it says.
  claim if meaning.is_plain(computation) {
    every cause in result.causes { causes.is_real(computation, cause) }
  }

  // The causes have as many failures between them as the report has.
  claim result.causes.sum(cause => cause.failures.size)
    == result.report.stretches().sum(stretch => stretch.failures.size)

  claim result.report is :unsafe(_) or result.causes.is_empty()
  claim if meaning.is_plain(computation) and result.report is :nondeterministic(found) {
    surveys.is_with_itself(found)
  }

  diagnoses.diagnose(computation, scripts, continuations, options) catch disagreement {
    Diagnosis { report: :nondeterministic(disagreement), causes: [] }
  }
}

// Runs a trial from the start, beside an uninterrupted run, and returns the first observation from
// its save point on that differs. It returns none if they agree to the end of the continuation.
// Where the run doesn't allow saving, it goes on without that save or its restore.
pub fn replay<C: Computation>(computation: C, trial: Trial<C.Input>) -> Difference<C.Observation>?
    fails Disagreement<C.Input, C.Observation> {
  // It's the first difference between the two runs, and there's none only if they never differ.
  claim if meaning.is_plain(computation) and succeeds {
    meaning.is_verdict(computation, trials.plan_of(trial), result)
  }

  // A run whose only save point doesn't allow saving is never faulted.
  claim if meaning.is_plain(computation)
      and succeeds
      and trial.saving.earlier_points().is_empty()
      and not meaning.is_allowed_at(computation, trial.lead_in(), trial.save_point) {
    result is none
  }

  claim if meaning.is_plain(computation) and fails disagreement {
    surveys.is_with_itself(disagreement)
  }

  inputs = trial.inputs()
  survey = surveys.make(computation, inputs)
  proof if meaning.is_plain(computation) {
    meaning.history_from(computation, trials.plan_of(trial), inputs, survey.baseline)
  }

  interruptions.play_trial(computation, trial, survey, survey.baseline[trial.save_point..])
}
