// The slow model of a run, which both others build on. It reads a machine's tables for itself, and
// shares no code with the package.
import savecheck { Difference, Outcome, Saving, Trial }
import ./machines { Machine, State }

pub type Interruption = (Int, Saving)
data Broke { outcome: Outcome<Int> }

fn interrupted(machine: Machine, state: State, saving: Saving) -> State fails Broke {
  (discarded, round_trips) = match saving {
    :resume | :resume_after(_) | :resume_after_saves(_) => (0, 1)
    :resume_repeatedly(times) => (0, Int(times))
    :save_repeatedly(times) => (times - 1, 1)
    :save_and_continue => (1, 0)
  }

  var now = state
  for round in 0..discarded + round_trips {
    if machine.forbidden.has(now) { continue }
    saved = machine.handling[now].saves_as else fail Broke { outcome: :save_failed("can't save") }
    now = if round < discarded {
      machine.handling[now].left_as
    } else {
      machine.handling[saved].restores_as
        else fail Broke { outcome: :restore_failed("can't restore") }
    }
  }

  now
}

// All that a run shows: at each point once any interruption is over, and after each input. It ends
// early if a save or a restore fails.
fn history(machine: Machine, inputs: [Int], interruptions: [Interruption]) -> List<Outcome<Int>> {
  var state = State { place: 0, wear: 0 }, seen = List<Outcome<Int>>()
  for point in 0..=inputs.size {
    for (at, saving) in interruptions {
      if at != point { continue }
      state = interrupted(machine, state, saving) catch broke { return seen + [broke.outcome] }
    }

    place = machine.places[state.place]
    seen.push(:observed(place.shows))
    input = inputs.get(point) else break
    state = State { place: place.next[input], wear: place.wears_to[state.wear] }
    shown = machine.places[state.place].shows
    seen.push(if place.refuses == input { :step_failed("no", shown) } else { :observed(shown) })
  }

  seen
}

pub fn differs(machine: Machine, inputs: [Int], interruptions: [Interruption]) -> Bool {
  history(machine, inputs, interruptions) != history(machine, inputs, [])
}

pub fn resumes_at(points: [Size]) -> List<Interruption> {
  points.map(point => (Int(point), Saving.resume))
}

pub fn interruptions_of(point: Int, saving: Saving) -> List<Interruption> {
  earlier: List<Interruption> = match saving {
    :resume_after(points) => resumes_at(points)
    :resume_after_saves(points) => points.map(at => (Int(at), Saving.save_and_continue))
    else => []
  }

  earlier + [(point, saving)]
}

// The points where a script allows saving, when it's left alone.
pub fn allowed_points(machine: Machine, script: [Int]) -> List<Size> {
  var state = State { place: 0, wear: 0 }, points = List<Size>()
  for point in 0..=script.size {
    if not machine.forbidden.has(state) { points.push(point) }
    input = script.get(point) else break
    place = machine.places[state.place]
    state = State { place: place.next[input], wear: place.wears_to[state.wear] }
  }

  points
}

pub fn can_be_saved(machine: Machine, scripts: [List<Int>]) -> Bool {
  scripts.any(script => not allowed_points(machine, script).is_empty())
}

pub fn expect_first_difference(machine: Machine, trial: Trial<Int>, difference: Difference<Int>) {
  inputs = trial.lead_in() + trial.continuation()
  expected = history(machine, inputs, [])
  actual = history(machine, inputs, interruptions_of(trial.save_point, trial.saving))

  // It's in the result of the last input, or with no continuation, just after the interruption.
  at = if trial.continuation().is_empty() { expected.size - 1 } else { expected.size - 2 }
  expect expected[..at] == actual[..at] and expected[at] != actual[at]
  expect difference.expected == expected[at] and difference.actual == actual[at]
  expect difference.hidden_for == trial.continuation().size
}

pub fn below(count: Int) -> List<Int> { List.filled_by(count, number => number) }
