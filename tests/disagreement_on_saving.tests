// If two uninterrupted runs disagree on whether saving is allowed, for once or for good, that's
// reported, and no save point is blamed.
import random
import savecheck { Options, Trial }
import ./support/door { Act, Change, Door, Script, World, random_scripts, some_save }
import ./support/purse { Card, Errand, Purse, Slots }

const options = Options { breadth: 0, repeats: 2, confirmations: 2 }
const given: List<Script> = [[:turn]]
const scripts: List<Script> = [[:turn, :lean, :turn, :take_key, :lean, :take_key], [:take_key]]

test "whichever asking of an uninterrupted run disagrees with the rest, there's no other verdict" {
  door = Door { forgets_key: each(false, true) }
  var checking = Change {}, diagnosing = Change {}
  with World = edit checking { _ = savecheck.check(door, scripts, given, options) }
  with World = edit diagnosing { _ = savecheck.diagnose(door, scripts, given, options) }

  for odd_asking in 1..=checking.askings {
    with World = Change { odd_asking } {
      expect savecheck.check(door, scripts, given, options) is :nondeterministic(_)
    }
  }

  for odd_asking in checking.askings + 1..=diagnosing.askings {
    with World = Change { odd_asking } {
      diagnosis = savecheck.diagnose(door, scripts, given, options)
      expect diagnosis.report is :nondeterministic(_) and diagnosis.causes.is_empty()
    }
  }
}

test "a replay doesn't pass because its save was refused just that once" {
  door = Door { forgets_key: true }
  trial = Trial<Act>.new(
    [:lean, :take_key],
    [:turn],
    each(:resume, :save_repeatedly(2), :resume_after([1])),
  )
  var quiet = Change {}
  with World = edit quiet { expect savecheck.replay(door, trial) is not none }

  for odd_asking in 1..=quiet.askings {
    with World = Change { odd_asking } { expect savecheck.replay(door, trial) fails _ }
  }
}

test "a lasting change to where a script allows saving is reported, whichever save it comes with" (
  forgets_key: Bool,
  can_duplicate: Bool,
  seed: Int,
) {
  door = Door { forgets_key, can_duplicate }
  var rng = random.new(seed), checking = Change {}, diagnosing = Change {}
  drawn = random_scripts(edit rng, [:take_key, :turn, :lean])
  with World = edit checking { _ = savecheck.check(door, drawn, given, options) }
  with World = edit diagnosing { _ = savecheck.diagnose(door, drawn, given, options) }

  script = drawn[rng.below(drawn.size)]
  for point in 0..=script.size {
    answer_after = copy script[..point]
    with World = Change { answer_after, from_save: some_save(edit rng, checking.saves) } {
      expect savecheck.check(door, drawn, given, options) is :nondeterministic(found)
        and found.inputs == answer_after
    }

    with World = Change { answer_after, from_save: some_save(edit rng, diagnosing.saves) } {
      diagnosis = savecheck.diagnose(door, drawn, given, options)
      expect diagnosis.report is :nondeterministic(found) and found.inputs == answer_after
      expect diagnosis.causes.is_empty()
    }
  }
}

test "a lasting ban on a cause's save is reported, though no script has its lead-in" {
  door = Door { forgets_key: true, can_duplicate: each(false, true) }
  var quiet = Change {}
  with World = edit quiet {
    expect savecheck.diagnose(door, [[:turn, :take_key]], given, options).causes is [cause]
      and cause.trial.lead_in() == [:take_key]
  }

  with World = Change { answer_after: [:take_key], from_save: quiet.saves } {
    expect "{savecheck.diagnose(door, [[:turn, :take_key]], given, options)}".starts_with(
      "Two uninterrupted runs disagree on whether saving is allowed after [take_key], so"
    )
  }
}

test "if only the very first asking forbids saving, the report gives that as the first answer" {
  with World = Change { odd_asking: 1 } {
    report = savecheck.check(Door { forgets_key: false }, [[:take_key]])
    expect report is :nondeterministic(found) and found.first_allowed_saving == false
    expect "{report}" == """
      Two uninterrupted runs disagree on whether saving is allowed at the start, so no save point is blamed.
        first:  not allowed
        second: allowed
      """
  }
}

const errands: List<List<Errand>> = [[:earn, :count]]

// The last always has a free slot, but only says so three times.
fn card_that_runs_out(which: Int) -> Card {
  slots = [1, 3, 10, 100].get(which) else return Card { says_yes: 3 }
  Card { slots }
}

test "running out of slots isn't an all-clear" {
  purse = Purse { empties_slots: false, can_duplicate: each(false, true) }
  which = each(0..5)
  with Slots = card_that_runs_out(which) {
    expect "{savecheck.check(purse, errands)}" == """
      Two uninterrupted runs disagree on whether saving is allowed at the start, so no save point is blamed.
        first:  allowed
        second: not allowed
      """
  }

  with Slots = card_that_runs_out(which) {
    diagnosis = savecheck.diagnose(purse, errands)
    expect diagnosis.report is :nondeterministic(_) and diagnosis.causes.is_empty()
  }
}

test "slots that each start empties don't get in the way" {
  purse = Purse { empties_slots: true, can_duplicate: each(false, true) }
  with Slots = Card { slots: each(1, 3) } {
    expect savecheck.check(purse, errands).stretches() is [stretch]
      and (stretch.saving, stretch.first, stretch.last) == (:resume, 1, 2)
  }
}
