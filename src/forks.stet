// What uninterrupted runs showed after they left a script, kept so that they can be made again when
// the check is over. Runs that are made together agree even if something outside has changed.

import ./computations { Computation }
import ./meaning { begins_history, is_history, is_plain, reached, shown_after, started }
import ./runs { Outcome }
import ./surveys { Disagreement, Survey, is_with_itself }
import ./trials { Trial }

// Runs that follow a script to one point, and then each take one of the continuations.
pub type Fork<C: Computation> {
  script: Frozen<List<C.Input>>,
  point: Size,
  continuations: Frozen<List<List<C.Input>>>,
  shown: List<List<Spell<C.Observation>>>,  // For each continuation.
} where point <= script.size and shown.size == continuations.size

// A run showed this after each number of inputs from `first` to `last`. Observations can't be
// hashed, but this way one that stays the same is only kept once.
type Spell<Observation: Owned> { outcome: Outcome<Observation>, first: Size, last: Size }

// Whether all that it has kept is what its runs show.
pub spec fn Fork.is_true(self, computation: C) -> Bool {
  every index, spells in @shown {
    are_shown(computation, @script[..@point], @continuations[index], spells)
  }
}

spec fn are_shown<C: Computation>(
  computation: C,
  lead_in: [C.Input],
  inputs: [C.Input],
  spells: [Spell<C.Observation>],
) -> Bool {
  every spell in spells {
    spell.last <= inputs.size and every count in spell.first..=spell.last {
      shown_after(computation, reached(computation, lead_in), inputs[..count]) is some(outcome)
        and runs.is_alike(spell.outcome, outcome)
    }
  }
}

// Makes a run of each continuation. The survey is the script's.
pub fn make<C: Computation>(
  computation: C,
  script: Frozen<List<C.Input>>,
  survey: Survey<C>,
  point: Size,
  continuations: Frozen<List<List<C.Input>>>,
) -> Fork<C> fails Disagreement<C.Input, C.Observation> {
  claim if is_plain(computation) and succeeds { result.is_true(computation) }
  claim if is_plain(computation)
      and begins_history(computation, script[..point], survey.baseline)
      and fails found {
    is_with_itself(found)
  }

  lead_in = script[..point]
  var kept: C.State? = none, shown = List<List<Spell<C.Observation>>>()
  for done, inputs in continuations {
    invariant shown.size == done
      and if is_plain(computation) {
        (kept is none or identical(kept, reached(computation, lead_in)))
          and every index, spells in shown {
            are_shown(computation, lead_in, continuations[index], spells)
          }
      }

    outcomes = follow(computation, edit kept, lead_in, inputs)
    survey.check_arrival(lead_in, outcomes[0])
    shown.push(spells_of(outcomes))
  }

  Fork { script, point, continuations, shown }
}

// Keeps the part of a trial's uninterrupted run that's off its script. `outcomes` has all of it.
// The computation is only for the claim.
pub fn of_trial<C: Computation>(
  _computation: C,
  trial: Trial<C.Input>,
  outcomes: [Outcome<C.Observation>],
) -> Fork<C> {
  spec is_ready = is_plain(_computation)
    and is_history(_computation, started(_computation), trial.inputs(), outcomes)
  claim if is_ready { result.is_true(_computation) }

  point = trial.branch_point
  off_script = [runs.at_rest(outcomes[point])] + outcomes[point + 1..]
  spec plan = meaning.Plan {
    lead_in: trial.script[..point],
    saving: :resume,
    continuation: trial.detour,
  }

  prove if is_ready {
    is_history(_computation, reached(_computation, plan.lead_in), trial.detour, off_script)
  } by {
    meaning.history_from(_computation, plan, trial.inputs(), outcomes)
  }

  Fork {
    script: trial.script,
    point,
    continuations: Frozen.of([trial.detour]),
    shown: [spells_of(off_script)],
  }
}

// Makes its runs again, which have to show what they did before. A NaN is no sign of a change.
pub fn Fork.rerun(self, computation: C) fails Disagreement<C.Input, C.Observation> {
  claim if is_plain(computation) and @is_true(computation) { succeeds }

  lead_in = @script[..@point]
  var kept: C.State? = none
  for index, inputs in @continuations {
    invariant if is_plain(computation) {
      kept is none or identical(kept, reached(computation, lead_in))
    }

    outcomes = follow(computation, edit kept, lead_in, inputs)
    for spell in @shown[index] {
      for count in spell.first..=spell.last {
        if runs.is_alike(spell.outcome, outcomes[count]) { continue }
        fail Disagreement {
          inputs: lead_in + inputs[..count],
          first: spell.outcome,
          second: outcomes[count],
        }
      }
    }
  }
}

// Returns what a run shows after the lead-in, and after each of the inputs. `kept` is the state
// that the lead-in leads to, once a run has reached it and if it can be duplicated.
fn follow<C: Computation>(
  computation: C,
  edit kept: C.State?,
  lead_in: [C.Input],
  inputs: [C.Input],
) -> List<Outcome<C.Observation>> {
  spec state_there = reached(computation, lead_in)
  claim result.size == inputs.size + 1
  claim if is_plain(computation) and (old kept is none or identical(old kept, state_there)) {
    identical(kept, state_there) and is_history(computation, state_there, inputs, result)
  }

  duplicate = runs.duplicate(computation, kept)
  state = take duplicate else runs.feed(computation, computation.start(), lead_in)
  if kept is none { kept = computation.duplicate(state) }
  runs.outcomes(computation, state, inputs)
}

fn spells_of<Observation: Owned + Copy + Equal>(
  outcomes: [Outcome<Observation>],
) -> List<Spell<Observation>> {
  claim every spell in result { spell.is_in(outcomes) }

  var found = List<Spell<Observation>>()
  for count, outcome in outcomes {
    invariant if found.last() is some(spell) { spell.last == count - 1 }

    if edit found.last() is some(spell) and spell.outcome == outcome {
      spell.last = count
    } else {
      found.push(Spell { outcome, first: count, last: count })
    }
  }

  found.shrink_to_fit()
  found
}

spec fn Spell.is_in<Observation: Owned + Equal>(self, outcomes: [Outcome<Observation>]) -> Bool {
  @last < outcomes.size
    and every count in @first..=@last { runs.is_alike(@outcome, outcomes[count]) }
}
