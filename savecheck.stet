// Finds what a computation forgets when it saves. It interrupts a run at each step, restores it
// from its own saved form, and compares what happens next with a run that was left alone.

pub module

import ./src/computations
import ./src/runs
import ./src/trials

// What you provide.
pub trait Computation = computations.Computation
pub type Problem = computations.Problem

// What you get back.
pub type Trial<Input: Owned + Copy> = trials.Trial<Input>
pub type Outcome<Observation: Owned> = runs.Outcome<Observation>
pub type Difference<Observation: Owned> = runs.Difference<Observation>

// Runs a trial from the start, beside an uninterrupted run, and returns the first observation that
// differs. It returns none if they agree to the end of the continuation.
pub fn replay<C: Computation>(computation: C, trial: Trial<C.Input>) -> Difference<C.Observation>? {
  expected = runs.outcomes(computation, computation.start(), trial.inputs())
  runs.play_trial(computation, trial, expected[trial.save_point..])
}
