// Looks for damage that builds up over several sessions, such as a rounding error in each save.

import ./computations { Computation }
import ./interruptions
import ./meaning { is_plain }
import ./runs { Difference }
import ./savings
import ./shrinking
import ./surveys { Survey }
import ./trials { Trial }

// Resumes one run at all of the points, then at every second one, every fourth and so on. If such a
// run differs, returns a trial that has only the resumes that it takes. Its earlier resumes then
// change nothing that the script shows, so its difference is the first.
pub fn find<C: Computation>(
  computation: C,
  script: Frozen<List<C.Input>>,
  survey: Survey<C>,
  take points: List<Size>,
) -> (Trial<C.Input>, Difference<C.Observation>)? {
  claim if is_plain(computation)
      and survey.begins_with(computation, script)
      and fails disagreement {
    surveys.is_with_itself(disagreement)
  }

  while points.size >= 2 {
    var found = play_sessions(computation, script, survey, points)
    if found is not none {
      _ = shrinking.shrink(points, fewer => {
        found = play_sessions(computation, script, survey, fewer) else return false
        true
      })

      return found
    }

    points = points.chunks(2).map(pair => pair[0])
  }

  none
}

// Follows the script, resuming at each of the points, until something differs.
fn play_sessions<C: Computation>(
  computation: C,
  script: Frozen<List<C.Input>>,
  survey: Survey<C>,
  points: [Size],
) -> (Trial<C.Input>, Difference<C.Observation>)? {
  claim if is_plain(computation)
      and survey.begins_with(computation, script)
      and fails disagreement {
    surveys.is_with_itself(disagreement)
  }

  unsaved = script[..try points.first()]
  asked = survey.ask(computation, survey.reach(computation, unsaved), unsaved)
  walk = interruptions.walk(computation, asked, script, points, :resume, survey, is_watched: true)
  :stopped(index, difference) = take walk else return none

  saving = savings.with_earlier(:resume_after(points), points[..index])
  trial = trials.along(script, points[index], saving)
  (trials.cut_short(trial, difference.hidden_for), difference)
}
