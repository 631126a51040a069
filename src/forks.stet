// What uninterrupted runs showed after they left a script, kept so that they can be made again when
// the check is over. Runs that are made together agree even if something outside has changed.

import ./computations { Computation }
import ./controls { Disagreement }
import ./runs { Outcome }
import ./trials { Trial }

// Runs that follow a script to one point, and then each take one of the continuations.
pub type Fork<C: Computation> {
  script: Frozen<List<C.Input>>,
  point: Size,
  continuations: Frozen<List<List<C.Input>>>,
  shown: List<List<Spell<C.Observation>>>,  // For each continuation.
} where point <= script.size and shown.size == continuations.size

// A run showed this after each number of inputs from `first` to `last`. Observations can't be
// hashed, but this way one that stays the same is only kept once.
type Spell<Observation: Owned> { outcome: Outcome<Observation>, first: Size, last: Size }

// Makes a run of each continuation. `baseline` has what the script shows.
pub fn make<C: Computation>(
  computation: C,
  script: Frozen<List<C.Input>>,
  baseline: [Outcome<C.Observation>],
  point: Size,
  continuations: Frozen<List<List<C.Input>>>,
) -> Fork<C> fails Disagreement<C.Input, C.Observation> {
  lead_in = script[..point]
  var kept: C.State? = none, shown = List<List<Spell<C.Observation>>>()
  for inputs in continuations {
    outcomes = follow(computation, edit kept, lead_in, inputs)
    controls.check_arrival(lead_in, baseline, outcomes[0])
    shown.push(spells(outcomes))
  }

  Fork { script, point, continuations, shown }
}

// Keeps the part of a trial's uninterrupted run that's off its script. `outcomes` has all of it.
pub fn of_trial<C: Computation>(
  trial: Trial<C.Input>,
  outcomes: [Outcome<C.Observation>],
) -> Fork<C> {
  point = trial.branch_point
  Fork {
    script: trial.script,
    point,
    continuations: Frozen.of([trial.detour]),
    shown: [spells([runs.at_rest(outcomes[point])] + outcomes[point + 1..])],
  }
}

// Makes its runs again, which have to show what they did before. A NaN is no sign of a change.
pub fn Fork.rerun(self, computation: C) fails Disagreement<C.Input, C.Observation> {
  lead_in = @script[..@point]
  var kept: C.State? = none
  for index, inputs in @continuations {
    outcomes = follow(computation, edit kept, lead_in, inputs)
    for spell in @shown[index] {
      for count in spell.first..=spell.last {
        if runs.is_alike(spell.outcome, outcomes[count]) { continue }
        fail Disagreement {
          inputs: lead_in + inputs[..count],
          first: spell.outcome,
          second: outcomes[count],
        }
      }
    }
  }
}

// Returns what a run shows after the lead-in, and after each of the inputs. `kept` is the state
// that the lead-in leads to, once a run has reached it and if it can be duplicated.
fn follow<C: Computation>(
  computation: C,
  edit kept: C.State?,
  lead_in: [C.Input],
  inputs: [C.Input],
) -> List<Outcome<C.Observation>> {
  duplicate = runs.duplicate(computation, kept)
  state = take duplicate else runs.feed(computation, computation.start(), lead_in)
  if kept is none { kept = computation.duplicate(state) }
  runs.outcomes(computation, state, inputs)
}

fn spells<Observation: Owned + Copy + Equal>(
  outcomes: [Outcome<Observation>],
) -> List<Spell<Observation>> {
  var found = List<Spell<Observation>>()
  for count, outcome in outcomes {
    if edit found.last() is some(spell) and spell.outcome == outcome {
      spell.last = count
    } else {
      found.push(Spell { outcome, first: count, last: count })
    }
  }

  found.shrink_to_fit()
  found
}
