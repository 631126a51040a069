// Compares whole diagnoses with the slow model.
import random
import savecheck { Cause }
import ./diagnosis_model { compare_diagnosis, differs_too_soon, single_cuts }
import ./machines {
  Machine, Scripts, State, input_count, place_count, random_machine, strict_machine,
}
import ./run_model { allowed_points, can_be_saved }

test "diagnoses agree with a slow model" (seed: Int, scripts: Scripts, can_duplicate: Bool) {
  var rng = random.new(seed)
  for _ in 0..3 {
    machine = Machine { ..random_machine(edit rng), can_duplicate }
    _ = compare_diagnosis(machine, scripts.map(script => script.map(key => Int(key))))
  }
}

test "diagnoses agree with a slow model where some saves are forbidden" (
  seed: Int,
  scripts: Scripts,
  can_duplicate: Bool,
) {
  var rng = random.new(seed)
  plain_scripts = scripts.map(script => script.map(key => Int(key)))
  for _ in 0..3 {
    machine = Machine { ..strict_machine(edit rng), can_duplicate }
    if can_be_saved(machine, plain_scripts) { _ = compare_diagnosis(machine, plain_scripts) }
  }
}

test "the random machines need every kind of cut, and have cuts that differ too soon" {
  var rng = random.new(2), found = List<Cause<Int, Int>>(), too_soon = 0
  for _ in 0..300 {
    machine = random_machine(edit rng)
    causes = compare_diagnosis(machine, [List.filled_by(8, _ => rng.below(input_count))])
    too_soon += causes.count(cause => {
      single_cuts(machine, cause.trial).any(cut => differs_too_soon(machine, cut))
    })

    found.append(causes)
  }

  expect too_soon > 0
  changes = found.flat_map(cause => cause.failures.map(failure => (failure.trial, cause.trial)))
  expect changes.any(((was, now)) => was.saving is :resume_repeatedly(_) and now.saving == :resume)
  expect changes.any(((was, now)) => was.continuation().size < now.continuation().size)
  expect changes.any(((was, now)) => {
    was.saving.earlier_points().size > now.saving.earlier_points().size > 0
  })
}

// Each input leads on to the next place, until the last, and a restore goes back to the first. So
// few inputs can be removed, and the save has to move.
test "machines that forget a clock need cuts across the points that forbid saving" {
  var rng = random.new(4), crossings = 0
  for _ in 0..300 {
    var machine = strict_machine(edit rng)
    for at, edit place in machine.places {
      place.next = List.filled(input_count, min(at + 1, place_count - 1))
    }

    for _, edit handling in machine.handling { handling.restores_as = State { place: 0, wear: 0 } }

    script = List.filled_by(8, _ => rng.below(input_count))
    if not can_be_saved(machine, [script]) { continue }
    for cause in compare_diagnosis(machine, [script]) {
      trial = cause.trial
      if allowed_points(machine, trial.inputs()).has(trial.save_point + 1) { continue }
      crossings += cause.failures.count(failure => {
        failure.trial.saving == :resume
          and failure.trial.continuation().size + 2 <= trial.continuation().size
      })
    }
  }

  expect crossings > 0
}
