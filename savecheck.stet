// Finds what a computation forgets when it saves. It interrupts a run at each step, restores it
// from its own saved form, and compares what happens next with a run that was left alone.

pub module

import ./src/computations
import ./src/findings
import ./src/reports
import ./src/runs
import ./src/search
import ./src/trials

// What you provide.
pub trait Computation = computations.Computation
pub type Problem = computations.Problem

// What you get back.
pub type Report<Input: Owned + Copy, Observation: Owned + Copy> = reports.Report<Input, Observation>

pub type Stretch<Input: Owned + Copy, Observation: Owned + Copy> =
  findings.Stretch<Input, Observation>

pub type Failure<Input: Owned + Copy, Observation: Owned + Copy> =
  findings.Failure<Input, Observation>

pub type Trial<Input: Owned + Copy> = trials.Trial<Input>
pub type Outcome<Observation: Owned> = runs.Outcome<Observation>
pub type Difference<Observation: Owned> = runs.Difference<Observation>

// Interrupts each script at every point, from before its first input to after its last, and reports
// where that changes what's observed later.
pub fn check<C: Computation>(
  computation: C,
  scripts: [List<C.Input>],
) -> Report<C.Input, C.Observation> {
  require not scripts.is_empty()  // With nothing to try, any save would pass as safe.

  search.check(computation, scripts)
}

// Runs a trial from the start, beside an uninterrupted run, and returns the first observation that
// differs. It returns none if they agree to the end of the continuation.
pub fn replay<C: Computation>(computation: C, trial: Trial<C.Input>) -> Difference<C.Observation>? {
  expected = runs.outcomes(computation, computation.start(), trial.inputs())
  runs.play_trial(computation, trial, expected[trial.save_point..])
}
