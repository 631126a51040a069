// Replays a difference, to tell what saving does from what luck does. Each replay follows a
// control, which is a new uninterrupted run that has to show what the first one did.

import ./computations { Computation }
import ./interruptions
import ./meaning { is_history, is_plain, started }
import ./options { Count }
import ./runs { Difference, Outcome }
import ./surveys { Disagreement, Survey, is_with_itself }
import ./trials { Trial, plan_of }

// Why a difference is replayed. These columns are the only ways in which that matters.
// - A `sighting` is a difference that a search has just seen. Its replays needn't all differ, or a
//   restore that picks a new random seed would get off, so it goes on after a miss.
// - A `recheck` is of a steady failure whose script has since been seen to vary. It had its closing
//   controls when it was sighted.
// - A `cut` has a lead-in that no search has found safe, so it's watched from its first save on,
//   and not just from its last.
pub table Purpose | stops_at_a_miss: Bool | has_closing_controls: Bool | is_watched: Bool {
  sighting        | false                 | true                       | false
  recheck         | true                  | false                      | false
  cut             | true                  | true                       | true
}

pub type Verdict =
  | steady    // Every replay showed just that difference.
  | unsteady  // Some replay didn't.
  | fluke     // They were all made, and none showed any difference.

// A difference that a trial has shown, at the end of its continuation.
pub data Suspect<C: Computation> {
  trial: Trial<C.Input>,
  difference: Difference<C.Observation>,
  uninterrupted: List<Outcome<C.Observation>>,  // What its inputs show, from the start.
}

// Whether it has what its uninterrupted run shows.
pub spec fn Suspect.has_history(self, computation: C) -> Bool {
  plan = plan_of(@trial)
  is_history(computation, started(computation), plan.lead_in + plan.continuation, @uninterrupted)
}

// Whether it also has the trial's first difference.
pub spec fn Suspect.is_real(self, computation: C) -> Bool {
  @has_history(computation)
    and meaning.first_differs_at_end(computation, plan_of(@trial), @difference)
}

// The survey has to go as far as the save point, or to the trial's end if that's watched.
spec fn Suspect.can_replay(self, computation: C, survey: Survey<C>, purpose: Purpose) -> Bool {
  plan = plan_of(@trial)
  is_plain(computation)
    and @has_history(computation)
    and survey.begins_with(computation, plan.lead_in)
    and if purpose.is_watched {
      survey.is_true(computation, plan.lead_in + plan.continuation)
    }
}

// Makes a round of replays. While none has differed at all it makes another, up to `rounds`.
pub fn Suspect.confirm(
  self,
  computation: C,
  survey: Survey<C>,
  purpose: Purpose,
  replays: Count,
  rounds: Count = 1,
) -> Verdict fails Disagreement<C.Input, C.Observation> {
  spec is_ready = @can_replay(computation, survey, purpose)
  spec must_repeat = is_ready and @is_real(computation) and not purpose.is_watched
  claim if must_repeat and succeeds { result == :steady }
  claim if is_ready and fails found { is_with_itself(found) }

  inputs = @trial.inputs()
  var made = 0, has_differed = false, has_missed = false
  while not has_differed and made < rounds * replays {
    for done in 0..replays {
      invariant if must_repeat { not has_missed and (has_differed or done == 0) }

      @run_control(computation, inputs)
      again = @replay(computation, survey, purpose)
      if again is not none { has_differed = true }
      if again is some(found) and runs.is_repeat(found, @difference) { continue }
      if purpose.stops_at_a_miss { return :unsteady }
      has_missed = true
    }

    made += replays
  }

  if not has_differed { return :fluke }

  // The two kinds of run took turns, so whatever goes in a cycle could have fallen on the replays
  // alone. Controls now take both turns. If it fell on every replay, one pair of turns is enough.
  if purpose.has_closing_controls {
    pairs = if has_missed { made } else { 1 }
    for _ in 0..2 * pairs { @run_control(computation, inputs) }
  }

  if has_missed { :unsteady } else { :steady }
}

// `inputs` are its trial's.
fn Suspect.run_control(self, computation: C, inputs: [C.Input])
    fails Disagreement<C.Input, C.Observation> {
  claim if is_plain(computation)
      and is_history(computation, started(computation), inputs, @uninterrupted)
      and fails found {
    is_with_itself(found)
  }

  surveys.carry_on(computation, computation.start(), [], inputs, @uninterrupted)
}

// Makes its interrupted run again, from the start.
fn Suspect.replay(
  self,
  computation: C,
  survey: Survey<C>,
  purpose: Purpose,
) -> Difference<C.Observation>? fails Disagreement<C.Input, C.Observation> {
  spec is_ready = @can_replay(computation, survey, purpose)
  spec plan = plan_of(@trial)
  claim if is_ready and succeeds and not purpose.is_watched {
    meaning.is_verdict(computation, plan, result)
  }

  claim if is_ready and fails found { is_with_itself(found) }

  if purpose.is_watched {
    :differed(found) = interruptions.watch_trial(computation, @trial, survey) else return none
    return found
  }

  proof if is_ready {
    meaning.history_from(computation, plan, plan.lead_in + plan.continuation, @uninterrupted)
  }

  interruptions.play_trial(computation, @trial, survey, @uninterrupted[@trial.save_point..])
}
