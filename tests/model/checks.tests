// Compares whole reports with the slow model.
import random
import savecheck { Options, Saving, Stretch, Trial }
import sim
import tasks
import ./check_model { compare_with_model }
import ./machines { Machine, Scripts, input_count, random_machine, strict_machine }
import ./run_model { allowed_points, below, can_be_saved, differs, interruptions_of }

test "reports agree with a slow model" (seed: Int, scripts: Scripts) {
  var rng = random.new(seed)
  for repeats in 2..=4 {
    plain_scripts = scripts.map(script => script.map(key => Int(key)))
    _ = compare_with_model(random_machine(edit rng), plain_scripts, repeats)
  }
}

test "reports agree with a slow model where some saves are forbidden" (
  seed: Int,
  scripts: Scripts,
) {
  sim.allow_panics(3)
  var rng = random.new(seed)
  plain_scripts = scripts.map(script => script.map(key => Int(key)))
  for repeats in 2..=4 {
    machine = strict_machine(edit rng)
    if can_be_saved(machine, plain_scripts) {
      _ = compare_with_model(machine, plain_scripts, repeats)
    } else {
      expect tasks.isolated(() => savecheck.check(machine, plain_scripts)) fails _
    }
  }
}

// Neither a failure's inputs nor just its continuation show any damage with a save at this point.
fn expect_harmless_at(machine: Machine, script: [Int], trial: Trial<Int>, point: Int) {
  interruptions = interruptions_of(point, trial.saving)
  if point > script.size or interruptions.any(((at, _)) => not (0 <= at <= point)) { return }
  expect not differs(machine, script[..point] + trial.continuation(), interruptions)
  if trial.inputs().starts_with(script[..point]) {
    expect not differs(machine, trial.inputs(), interruptions)
  }
}

fn is_in(stretches: [Stretch<Int, Int>], point: Int) -> Bool {
  stretches.any(stretch => stretch.first <= point <= stretch.last)
}

// Beyond points that forbid saving, they may go on working, but then that point is reported too.
test "however little is tried, a stretch only ends where its own failures stop working" (
  seed: Int,
) {
  var rng = random.new(seed)
  for round in 0..20 {
    machine = if round < 10 { random_machine(edit rng) } else { strict_machine(edit rng) }
    script = List.filled_by(8, _ => rng.below(input_count))
    allowed = allowed_points(machine, script)
    if allowed.is_empty() { continue }
    continuation = List.filled_by(rng.below(4), _ => rng.below(input_count))
    options = Options { breadth: 0, confirmations: 1 }
    report = savecheck.check(machine, [script], [continuation], options)
    found = report.stretches()
    for stretch in found {
      trials = stretch.failures.map(failure => failure.trial)
      expect trials.all(trial => allowed.has(trial.save_point))
      before = allowed.last_where(point => point < stretch.first)
      after = allowed.first_where(point => point > stretch.last)
      if before is some(point) and (point == stretch.first - 1 or not is_in(found, point)) {
        expect_harmless_at(machine, script, trials[0], point)
      }

      if after is some(point) and (point == stretch.last + 1 or not is_in(found, point)) {
        expect_harmless_at(machine, script, trials[trials.size - 1], point)
      }
    }
  }
}

test "with more inputs than the breadth, a script that's unsafe alone is unsafe among others" (
  seed: Int,
) {
  var rng = random.new(seed)
  for _ in 0..20 {
    machine = random_machine(edit rng)
    var scripts = List.filled_by(3, _ => List.filled_by(rng.below(3), _ => rng.below(input_count)))
    scripts.insert(rng.below(4), below(input_count))
    given = List.filled_by(rng.below(2), _ => List.filled(1, rng.below(input_count)))
    options = Options { breadth: 1 + rng.below(2), depth: 3, seed, confirmations: 1 }
    together = savecheck.check(machine, scripts, given, options).stretches()
    for position, script in scripts {
      if savecheck.check(machine, [script], given, options) is :safe { continue }
      expect together.any(stretch => stretch.script == position)
    }
  }
}

// A model shows nothing about the cases that its machines never reach.
test "the random machines fail in every way" {
  var rng = random.new(1), found = List<Stretch<Int, Int>>()
  for _ in 0..200 {
    script = List.filled_by(8, _ => rng.below(input_count))
    found.append(compare_with_model(random_machine(edit rng), [script], 2))
  }

  for saving in [Saving.resume, :save_and_continue, :resume_repeatedly(2), :save_repeatedly(2)] {
    expect found.any(stretch => stretch.saving == saving)
  }

  expect found.any(stretch => stretch.saving is :resume_after_saves([at]) and at < stretch.first)

  for earlier in 1..=3 {
    expect found.any(stretch => {
      stretch.saving is :resume_after(points)
        and points.size == earlier
        and points[earlier - 1] < stretch.first < stretch.last < 8
    })
  }

  differences = found.flat_map(stretch => stretch.failures).map(failure => failure.difference)
  expect differences.any(difference => difference.actual is :save_failed(_))
  expect differences.any(difference => difference.actual is :restore_failed(_))
  expect differences.any(difference => difference.actual is :step_failed(_, _))
  expect differences.any(difference => difference.hidden_for >= 3)
}

test "the machines that forbid some saves have failures beside those points" {
  var rng = random.new(3), past_forbidden = List<Saving>()
  for _ in 0..300 {
    machine = strict_machine(edit rng)
    script = List.filled_by(8, _ => rng.below(input_count))
    allowed = allowed_points(machine, script)
    if allowed.is_empty() { continue }
    for stretch in compare_with_model(machine, [script], 2) {
      if stretch.first > 0 and not allowed.has(stretch.first - 1) {
        past_forbidden.push(stretch.saving)
      }
    }
  }

  for saving in [Saving.resume, :save_and_continue, :resume_repeatedly(2), :save_repeatedly(2)] {
    expect past_forbidden.has(saving)
  }

  expect past_forbidden.any(saving => saving is :resume_after(_))
  expect past_forbidden.any(saving => saving is :resume_after_saves(_))
}
