// The slow model of a diagnosis. It tries every single cut, and shares no code with the package. It
// doesn't say which cuts are made, since their order is free.
import savecheck { Cause, Options, Saving, Stretch, Trial }
import ./machines { Machine }
import ./run_model { allowed_points, below, differs, expect_first_difference, interruptions_of }

// Every trial that one cut leaves, if that removes one input at most.
pub fn single_cuts(machine: Machine, trial: Trial<Int>) -> List<Trial<Int>> {
  (lead_in, continuation, saving) = (trial.lead_in(), trial.continuation(), trial.saving)
  earlier = saving.earlier_points()
  var cuts = List<Trial<Int>>()
  for at in 0..lead_in.size {
    moved = earlier.map(point => if point > at { Size(point - 1) } else { point })
    cuts.push(Trial.new(without(lead_in, at), continuation, with_points(saving, moved)))
  }

  for at in 0..continuation.size {
    cuts.push(Trial.new(lead_in, without(continuation, at), saving))
  }

  if lead_in.last() is some(last) and earlier.all(point => point < lead_in.size) {
    cuts.push(Trial.new(lead_in[..lead_in.size - 1], [last] + continuation, saving))
  }

  if allowed_points(machine, lead_in).last_where(point => point < lead_in.size) is some(nearest)
      and earlier.all(point => point <= nearest) {
    cuts.push(Trial.new(lead_in[..nearest], lead_in[nearest..] + continuation, saving))
  }

  for at in 0..earlier.size {
    fewer = if earlier.size == 1 {
      Saving.resume
    } else {
      with_points(saving, without(earlier, at))
    }

    cuts.push(Trial.new(lead_in, continuation, fewer))
  }

  if saving != :resume { cuts.push(Trial.new(lead_in, continuation)) }
  cuts
}

fn without<Item: Owned + Copy>(items: [Item], at: Int) -> List<Item> {
  items[..at] + items[at + 1..]
}

fn with_points(saving: Saving, points: List<Size>) -> Saving {
  match saving {
    :resume_after(_) => :resume_after(points)
    :resume_after_saves(_) => :resume_after_saves(points)
    else => saving
  }
}

// Whether a trial's run differs before its last save, however briefly.
pub fn differs_too_soon(machine: Machine, trial: Trial<Int>) -> Bool {
  interruptions = interruptions_of(trial.save_point, trial.saving)
  below(interruptions.size).any(next => {
    differs(machine, trial.lead_in()[..interruptions[next].0], interruptions[..next])
  })
}

fn can_keep(machine: Machine, trial: Trial<Int>) -> Bool {
  differs(machine, trial.inputs(), interruptions_of(trial.save_point, trial.saving))
    and not differs_too_soon(machine, trial)
}

fn is_left_of(part: [Int], whole: [Int]) -> Bool {
  var matched = 0
  for input in whole {
    if part.get(matched) == input { matched += 1 }
  }

  matched == part.size
}

// Returns the causes, once they've been compared.
pub fn compare_diagnosis(machine: Machine, scripts: [List<Int>]) -> List<Cause<Int, Int>> {
  options = Options { breadth: 27, depth: 3, repeats: 2, confirmations: 1 }
  diagnosis = savecheck.diagnose(machine, scripts, options: options)
  expect diagnosis.report == savecheck.check(machine, scripts, options: options)
  causes = diagnosis.causes

  // Scripts may be alike, and so have failures that are, but those come down to the same cause.
  failures = diagnosis.report.failures()
  expect causes.sum(cause => cause.failures.size) == failures.size
  expect failures.all(failure => causes.count(cause => cause.failures.has(failure)) == 1)

  for cause in causes {
    trial = cause.trial
    expect cause.is_steady and savecheck.replay(machine, trial) == cause.difference
    expect_first_difference(machine, trial, cause.difference)
    expect can_keep(machine, trial)
      and not single_cuts(machine, trial).any(cut => can_keep(machine, cut))
    expect causes.count(each => {
      each.trial.lead_in() == trial.lead_in() and each.trial.saving == trial.saving
    }) == 1

    expect cause.failures == failures.filter(failure => cause.failures.has(failure))
    expect cause.failures.all(failure => is_left_of(trial.lead_in(), failure.trial.lead_in()))
    expect cause.failures.any(failure => is_left_of(trial.inputs(), failure.trial.inputs()))
    expect_places(scripts, diagnosis.report.stretches(), cause)
  }

  ranks = causes.map(cause => (-cause.point_count(), failures.find(cause.failures[0]) else -1))
  expect ranks.is_sorted()

  unsafe_points = below(scripts.size).sum(script => {
    below(scripts[script].size + 1).count(point => {
      diagnosis.report.stretches()
        .any(each => { each.script == script and each.first <= point <= each.last })
    })
  })

  expect causes.is_empty() or "{diagnosis}".starts_with("Saving is unsafe at {unsafe_points} point")
  causes
}

fn expect_places(scripts: [List<Int>], stretches: [Stretch<Int, Int>], cause: Cause<Int, Int>) {
  var places = List<(Int, Int, Int)>()
  for position, script in scripts {
    own = stretches.filter(each => each.script == position).flat_map(each => each.failures)
    points = List.filled_by(script.size + 1, point => {
      (point, own.any(each => each.trial.save_point == point and cause.failures.has(each)))
    })

    for run in points.chunks_by(each => each.1) {
      if run[0].1 { places.push((position, run[0].0, run[run.size - 1].0)) }
    }
  }

  expect cause.places.map(each => (Int(each.script), Int(each.first), Int(each.last))) == places
  expect cause.point_count() == places.sum(((_, first, last)) => last - first + 1)
}
