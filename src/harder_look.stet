// Once a script's interrupted runs have been seen to vary, finding nothing at a point may just be
// luck, and so may a few replays that all agree.

import ./computations { Computation }
import ./findings { Failure }
import ./flukes { extra_effort }
import ./search { Search }
import ./surveys { Disagreement, is_with_itself }

// Each search makes its stretches anew, from what it finds and what the last one reported. So
// scraps join up, and a point that turns out to be unsafe in a simple way isn't blamed on another.
pub fn search_again<C: Computation>(edit search: Search<C>)
    fails Disagreement<C.Input, C.Observation> {
  claim if (old search).is_sound() and succeeds { search.is_sound() }
  claim if (old search).is_sound() and (old search).has_missed_nothing() and succeeds {
    search.has_missed_nothing()
  }

  claim if (old search).is_sound() and fails found { is_with_itself(found) }

  for _ in 0..extra_effort {
    if is_never_safe_to_resume(search) { break }
    known = take_failures(edit search)
    search.try_savings(known)
  }

  confirm_steadiness(edit search)
}

// Removes its stretches, and returns their failures.
fn take_failures<C: Computation>(edit search: Search<C>) -> List<Failure<C.Input, C.Observation>> {
  claim if (old search).is_sound() { search.can_use(result) }

  failures = search.stretches.flat_map(stretch => stretch.failures)
  search.stretches = []
  failures
}

// A failure's first few replays may all have agreed by luck.
fn confirm_steadiness<C: Computation>(edit search: Search<C>) {
  claim if (old search).is_sound() and succeeds { identical(search, old search) }
  claim if (old search).is_sound() and fails found { is_with_itself(found) }

  for index in 0..search.stretches.size {
    invariant if (old search).is_sound() { identical(search, old search) }

    for at in 0..search.stretches[index].failures.size {
      failure = search.stretches[index].failures[at]
      if failure.is_steady and not search.prober.is_still_steady(failure) {
        search.stretches[index].failures[at].is_steady = false
      }
    }
  }
}

// If so, no more searching can change the stretches.
fn is_never_safe_to_resume<C: Computation>(search: Search<C>) -> Bool {
  search.safe_points().is_empty() and search.stretches.all(stretch => stretch.saving == :resume)
}
