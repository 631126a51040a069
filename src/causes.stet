// Groups a report's failures by what they come down to.

import ./computations { Computation }
import ./findings { Failure, Stretch }
import ./meaning
import ./runs { Difference }
import ./trials { Trial, plan_of }

// Failures that seem to come from one mistake, with one trial that stands for them all.
pub data Cause<Input: Owned + Copy, Observation: Owned + Copy> {
  trial: Trial<Input>,
  difference: Difference<Observation>,

  // If not, this is a stretch whose replays vary, and its trial is one of that stretch's own.
  is_steady: Bool,

  failures: List<Failure<Input, Observation>>,  // As they are in the report, and in its order.
  places: List<Place>,                          // Where those are, by script and then position.
} where not failures.is_empty()

// Whether it's steady, and its trial's runs agree until the end and then differ just as it says.
pub spec fn is_real<C: Computation>(computation: C, cause: Cause<C.Input, C.Observation>) -> Bool {
  cause.is_steady
    and meaning.first_differs_at_end(computation, plan_of(cause.trial), cause.difference)
}

// Points in a row, in the script at this position.
pub data Place { script: Size, first: Size, last: Size }

// The number of points in its places.
pub fn Cause.point_count(self) -> Int { count_points(@places) }

// The number of points that are in any of the stretches.
pub fn count_unsafe_points<Input: Owned + Copy, Observation: Owned + Copy>(
  stretches: [Stretch<Input, Observation>],
) -> Int {
  count_points(joined(stretches.map(stretch => place_of(stretch))))
}

// A cause for one failure of a script, which has been cut down to `smallest`.
pub fn of_failure<Input: Owned + Copy, Observation: Owned + Copy>(
  script: Size,
  failure: Failure<Input, Observation>,
  smallest: Failure<Input, Observation>,
) -> Cause<Input, Observation> {
  point = failure.trial.save_point
  Cause {
    trial: smallest.trial,
    difference: smallest.difference,
    is_steady: true,
    failures: [failure],
    places: [Place { script, first: point, last: point }],
  }
}

pub fn of_unsteady<Input: Owned + Copy, Observation: Owned + Copy>(
  stretch: Stretch<Input, Observation>,
) -> Cause<Input, Observation> {
  Failure { trial, difference, .. } = findings.quickest(stretch)
  Cause {
    trial,
    difference,
    is_steady: false,
    failures: stretch.failures,
    places: [place_of(stretch)],
  }
}

// Merges the causes that are the same, and ranks what's left. They're given in the report's order,
// which settles every tie.
pub fn merge<Input: Owned + Copy + Equal, Observation: Owned + Copy>(
  take found: List<Cause<Input, Observation>>,
) -> List<Cause<Input, Observation>> {
  // Each has the trial of one that was given, and the difference that goes with it.
  claim every cause in result {
    any given in old found { has_same_example(cause, given) }
  }

  claim result.sum(cause => cause.failures.size) == (old found).sum(cause => cause.failures.size)

  var merged = List<Cause<Input, Observation>>()
  for cause in take found {
    if merged.find_where(known => is_same(known, cause)) is some(at) {
      absorb(edit merged[at], cause)
    } else {
      merged.push(cause)
    }
  }

  for edit cause in merged { cause.places = joined(cause.places) }

  merged.sort_by(cause => (not cause.is_steady, -cause.point_count()))
  merged
}

pub spec fn has_same_example<Input: Owned + Copy, Observation: Owned + Copy>(
  a: Cause<Input, Observation>,
  b: Cause<Input, Observation>,
) -> Bool {
  identical(a.trial, b.trial)
    and identical(a.difference, b.difference)
    and a.is_steady == b.is_steady
}

fn is_same<Input: Owned + Copy + Equal, Observation: Owned + Copy>(
  a: Cause<Input, Observation>,
  b: Cause<Input, Observation>,
) -> Bool {
  a.is_steady
    and b.is_steady
    and a.trial.saving == b.trial.saving
    and a.trial.lead_in() == b.trial.lead_in()
}

fn absorb<Input: Owned + Copy, Observation: Owned + Copy>(
  edit cause: Cause<Input, Observation>,
  take later: Cause<Input, Observation>,
) {
  if later.difference.hidden_for < cause.difference.hidden_for {
    cause.trial = later.trial
    cause.difference = later.difference
  }

  cause.failures.extend(later.failures)
  cause.places.extend(later.places)
}

fn place_of<Input: Owned + Copy, Observation: Owned + Copy>(
  stretch: Stretch<Input, Observation>,
) -> Place {
  Place { script: stretch.script, first: stretch.first, last: stretch.last }
}

// Puts places in order, and joins those that overlap or touch.
fn joined(places: [Place]) -> List<Place> {
  var whole = List<Place>()
  for place in places.sorted_by(each => (each.script, each.first)) {
    if edit whole.last() is some(before)
        and before.script == place.script
        and place.first <= before.last + 1 {
      before.last = max(before.last, place.last)
    } else {
      whole.push(place)
    }
  }

  whole
}

fn count_points(places: [Place]) -> Int { places.sum(place => place.last - place.first + 1) }
