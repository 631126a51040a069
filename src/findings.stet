// Failures, and the stretches of a script that they add up to.

import ./computations { Computation }
import ./meaning
import ./runs { Difference }
import ./savings { Saving }
import ./trials { Trial, plan_of }

// Replaying the trial gives the difference. Its continuation ends where the difference shows.
pub data Failure<Input: Owned + Copy, Observation: Owned + Copy> {
  trial: Trial<Input>,
  difference: Difference<Observation>,

  // Whether every replay gave exactly this difference. If not, interrupted runs vary where
  // uninterrupted ones don't, as they do when a restore picks a new random seed.
  is_steady: Bool,
}

// Save points in a row that are all unsafe. Point n is the state after a script's first n inputs.
pub data Stretch<Input: Owned + Copy, Observation: Owned + Copy> {
  script: Size,  // Its position among the scripts.
  saving: Saving,
  first: Size,
  last: Size,
  opened_by: Input?,  // The input before the first point, or none at the start of the script.
  closed_by: Input?,  // The input after the last point, or none at the end of the script.
  failures: List<Failure<Input, Observation>>,  // One for each point, in order.

  // Whether there's a point just before it, or just after it, that doesn't allow saving. The input
  // on that side may then have nothing to do with the damage.
  forbids_saving_before: Bool = false,
  forbids_saving_after: Bool = false,
} where first <= last and failures.size == last - first + 1

// The fewest and the most inputs that its failures took to show.
pub fn Stretch.hidden_for(self) -> (Size, Size) {
  counts = @failures.map(failure => failure.difference.hidden_for).sorted()
  (counts[0], counts[counts.size - 1])
}

pub fn is_steady<Input: Owned + Copy, Observation: Owned + Copy>(
  stretch: Stretch<Input, Observation>,
) -> Bool {
  stretch.failures.all(failure => failure.is_steady)
}

// Its failure that hides for the fewest inputs, or the first of those.
pub fn quickest<Input: Owned + Copy, Observation: Owned + Copy>(
  stretch: Stretch<Input, Observation>,
) -> Failure<Input, Observation> {
  stretch.failures.min_by(failure => failure.difference.hidden_for)
    else panic("a stretch has a point")
}

// Whether a point is in one of its script's stretches.
pub fn covers<Input: Owned + Copy, Observation: Owned + Copy>(
  found: [Stretch<Input, Observation>],
  point: Int,
) -> Bool {
  found.any(stretch => stretch.first <= point <= stretch.last)
}

pub spec fn is_covered<Input: Owned + Copy, Observation: Owned + Copy>(
  found: [Stretch<Input, Observation>],
  point: Int,
) -> Bool {
  any stretch in found { stretch.first <= point <= stretch.last }
}

// Whether all that a stretch says of its script is so.
pub spec fn is_true<C: Computation>(
  computation: C,
  script: [C.Input],
  stretch: Stretch<C.Input, C.Observation>,
) -> Bool {
  stretch.last <= script.size
    and identical(stretch.opened_by, script[..stretch.first].last())
    and identical(stretch.closed_by, script[stretch.last..].first())
    and stretch.forbids_saving_before
      == (stretch.first > 0 and not meaning.is_allowed_at(computation, script, stretch.first - 1))
    and stretch.forbids_saving_after
      == (stretch.last < script.size
        and not meaning.is_allowed_at(computation, script, stretch.last + 1))
    and not meaning.script_shows_damage(computation, script, stretch.first - 1, stretch.saving)
    and not meaning.script_shows_damage(computation, script, stretch.last + 1, stretch.saving)
    and every offset, failure in stretch.failures {
      is_finding(computation, script, stretch.first + offset, stretch.saving, failure)
    }
}

// Whether each of its failures is real and steady.
pub spec fn is_real<C: Computation>(
  computation: C,
  stretch: Stretch<C.Input, C.Observation>,
) -> Bool {
  every failure in stretch.failures {
    failure.is_steady
      and meaning.first_differs_at_end(computation, plan_of(failure.trial), failure.difference)
  }
}

// Whether this is a real and steady failure of a point that allows saving, or with none, whether
// the script shows no damage.
pub spec fn is_finding<C: Computation>(
  computation: C,
  script: [C.Input],
  point: Int,
  saving: Saving,
  found: Failure<C.Input, C.Observation>?,
) -> Bool {
  failure = found else return not meaning.script_shows_damage(computation, script, point, saving)
  meaning.is_allowed_at(computation, script, point)
    and failure.trial.save_point == point
    and failure.trial.saving == saving
    and failure.is_steady
    and is_on(failure.trial, script)
    and meaning.first_differs_at_end(computation, plan_of(failure.trial), failure.difference)
}

// Whether a trial follows the script as far as its save point.
pub spec fn is_on<Input: Owned + Copy>(trial: Trial<Input>, script: [Input]) -> Bool {
  trial.save_point <= script.size and identical(trial.lead_in(), script[..trial.save_point])
}

// Groups a script's failures. `by_point` has each point's failure, if it has one. A point that has
// none needn't be safe, since it may not allow saving, or be too early for this way of saving.
pub fn stretches<Input: Owned + Copy, Observation: Owned + Copy>(
  script: Size,
  inputs: [Input],
  is_allowed: [Bool],
  saving: Saving,
  by_point: [Failure<Input, Observation>?],
) -> List<Stretch<Input, Observation>> {
  require by_point.size == inputs.size + 1

  // Every point with a failure is in a stretch, and no other point is.
  claim every point in 0..by_point.size {
    (by_point[point] is not none)
      == any stretch in result { stretch.first <= point <= stretch.last }
  }

  // They're in order, and a point with no failure comes between any two, so none is cut short.
  claim every at in 1..result.size { result[at - 1].last + 1 < result[at].first }

  claim every stretch in result {
    (stretch.first == 0 or by_point[stretch.first - 1] is none)
      and (stretch.last == inputs.size or by_point[stretch.last + 1] is none)
  }

  // Each has the failures of its own points, in order.
  claim every stretch in result {
    every offset, failure in stretch.failures {
      identical(by_point.get(stretch.first + offset), some(some(failure)))
    }
  }

  claim every stretch in result {
    stretch.script == script
      and stretch.saving == saving
      and stretch.last <= inputs.size
      and identical(stretch.opened_by, inputs[..stretch.first].last())
      and identical(stretch.closed_by, inputs[stretch.last..].first())
      and stretch.forbids_saving_before == (is_allowed.get(stretch.first - 1) == false)
      and stretch.forbids_saving_after == (is_allowed.get(stretch.last + 1) == false)
  }

  spans(by_point.map(failure => failure is not none)).map(Span { first, last } => Stretch {
    script,
    saving,
    first,
    last,
    opened_by: inputs.get(first - 1),
    closed_by: inputs.get(last),
    failures: by_point[first..last + 1].filter_map(failure => failure),
    forbids_saving_before: is_allowed.get(first - 1) == false,
    forbids_saving_after: is_allowed.get(last + 1) == false,
  })
}

data Span { first: Size, last: Size }

// Returns each longest run of unsafe points.
fn spans(is_unsafe: [Bool]) -> List<Span> {
  claim every span in result { span.first <= span.last < is_unsafe.size }
  claim every at in 1..result.size { result[at - 1].last + 1 < result[at].first }
  claim every span in result {
    is_unsafe.get(span.first - 1) != true and is_unsafe.get(span.last + 1) != true
  }

  claim every point in 0..is_unsafe.size {
    is_unsafe[point] == any span in result { span.first <= point <= span.last }
  }

  var found = List<Span>(), first = 0
  for point in 0..is_unsafe.size {
    invariant 0 <= first <= point and every at in first..point { is_unsafe[at] }

    invariant every at in 0..point {
      if is_unsafe[at] and (at < first or is_unsafe.get(point) != true) {
        any span in found { span.first <= at <= span.last }
      }
    }

    if not is_unsafe[point] {
      first = point + 1
    } else if is_unsafe.get(point + 1) != true {
      found.push(Span { first, last: point })
    }
  }

  found
}
