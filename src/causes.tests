type Example = Failure<Int, Int>

// A failure whose continuation is `hidden_for` inputs. `tag` tells it from others like it.
fn example(lead_in: [Int], hidden_for: Size = 0, tag: Int = 0) -> Example {
  Failure {
    trial: Trial.new(lead_in, List.filled(hidden_for, tag)),
    difference: Difference { hidden_for, expected: :observed(-1), actual: :observed(tag) },
    is_steady: true,
  }
}

fn seen_at(script: Size, point: Size, smallest: Example) -> Cause<Int, Int> {
  of_failure(script, example(List.filled(point, 0)), smallest)
}

// A stretch of script 0 that begins at point 1, and whose last failure isn't steady.
fn unsteady(delays: [Size]) -> Cause<Int, Int> {
  var failures = List.filled_by(delays.size, at => example(List.filled(at + 1, 7), delays[at]))
  failures[delays.size - 1].is_steady = false
  of_unsteady(Stretch {
    script: 0,
    saving: :resume,
    first: 1,
    last: delays.size,
    opened_by: 7,
    closed_by: none,
    failures,
  })
}

test "a cause has the trial with the shortest continuation, and the first in a tie" {
  cut = [example([7], 3, 0), example([7], 2, 1), example([7], 2, 2), example([7], 4, 3)]
  expect merge(cut.map(smallest => seen_at(0, 1, smallest))) is [cause]
    and (cause.trial, cause.difference) == (cut[1].trial, cut[1].difference)
    and cause.failures.size == 4
}

test "another lead-in or way of saving is another cause, and so are other earlier points" {
  trials: List<Trial<Int>> = [
    Trial.new([7], []),
    Trial.new([8], []),
    Trial.new([7], [], :save_and_continue),
    Trial.new([7], [], :resume_after([0])),
    Trial.new([7], [], :resume_after([1])),
  ]

  found = trials.map(trial => seen_at(0, 1, Failure { ..example([]), trial }))
  expect merge(found + found).map(cause => cause.trial) == trials
}

test "places are runs of points, by script and position, and a point counts once" {
  points: List<(Size, Size)> = [(0, 5), (0, 3), (0, 1), (0, 2), (0, 3), (1, 6), (1, 0)]
  expect merge(points.map(((script, point)) => seen_at(script, point, example([7])))) is [cause]
    and cause.places.map(each => (each.script, each.first, each.last))
      == [(0, 1, 3), (0, 5, 5), (1, 0, 0), (1, 6, 6)]
    and cause.point_count() == 6
    and cause.failures.map(failure => failure.trial.save_point) == points.map(each => each.1)
}

test "causes with more points come first, and then those that failed first" {
  // The first has the most failures, but they're all at one point.
  found: List<(Size, Int)> = [(1, 9), (1, 9), (1, 9), (2, 8), (3, 7), (4, 7), (5, 6), (6, 8)]
  merged = merge(found.map(((point, input)) => seen_at(0, point, example([input]))))
  expect merged.map(cause => cause.trial.lead_in()[0]) == [8, 7, 9, 6]
}

test "an unsteady stretch has its quickest failure, and the first in a tie" {
  expect unsteady([3, 2, 2, 4]).trial == example([7, 7], 2).trial
}

test "unsteady stretches are never merged, and come last" {
  merged = merge([unsteady([0]), seen_at(1, 1, example([7])), unsteady([0, 0]), unsteady([0])])
  expect merged.map(cause => (cause.is_steady, cause.point_count()))
    == [(true, 1), (false, 2), (false, 1), (false, 1)]
}
