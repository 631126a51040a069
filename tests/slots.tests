// Each save fills a slot, which is outside the state, and saving is allowed while one is free.
import savecheck
import ./support/purse { Card, Errand, Purse, Slots }

const scripts: List<List<Errand>> = [[:earn, :count]]

// The last always has a free slot, but only says so three times.
fn card_that_runs_out(which: Int) -> Card {
  slots = [1, 3, 10, 100].get(which) else return Card { says_yes: 3 }
  Card { slots }
}

test "running out of slots isn't an all-clear" {
  purse = Purse { empties_slots: false, can_duplicate: each(false, true) }
  which = each(0..5)
  with Slots = card_that_runs_out(which) {
    expect "{savecheck.check(purse, scripts)}" == """
      Two uninterrupted runs disagree on whether saving is allowed at the start, so no save point is blamed.
        first:  allowed
        second: not allowed
      """
  }

  with Slots = card_that_runs_out(which) {
    diagnosis = savecheck.diagnose(purse, scripts)
    expect diagnosis.report is :nondeterministic(_) and diagnosis.causes.is_empty()
  }
}

test "slots that each start empties don't get in the way" {
  purse = Purse { empties_slots: true, can_duplicate: each(false, true) }
  with Slots = Card { slots: each(1, 3) } {
    expect savecheck.check(purse, scripts).stretches() is [stretch]
      and (stretch.saving, stretch.first, stretch.last) == (:resume, 1, 2)
  }
}
