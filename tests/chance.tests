// A loss that only shows by chance has to give the same stretches as one that always shows.
import random
import savecheck { Computation, Options, Report }
import ./support/outlines { ways_and_ends }

// A generated test's own random numbers aren't evenly spread, so these come from its seed.
port Luck {
  is_one_in(odds: Int) -> Bool
}

shared type Dice { rng: random.Rng }

Dice is Luck {
  fn is_one_in(edit self, odds: Int) -> Bool { @rng.below(odds) == 0 }
}

// What it takes to do harm, with a case for each way of saving.
type Flaw = any_restore | any_save | third_restore | third_save | second_session | second_save

// Harm is only done while the lid is open, and it lasts until that's closed. Meanwhile, a shake
// spills a drop one time in `odds`.
type Action = wait | open | close | shake
data Jar { flaw: Flaw, odds: Int, can_duplicate: Bool }

data Contents {
  is_open: Bool = false,
  is_harmed: Bool = false,
  spilled: Int = 0,
  saves: Int = 0,  // These two are counted since the last input.
  restores: Int = 0,
  was_saved: Bool = false,  // These two are about the time before it.
  was_restored: Bool = false,
}

Jar is Computation {
  fn start(self) -> Contents { Contents {} }

  fn step(self, edit contents: Contents, action: Action) {
    contents = Contents {
      ..contents,
      saves: 0,
      restores: 0,
      was_saved: contents.was_saved or contents.saves > 0,
      was_restored: contents.was_restored or contents.restores > 0,
    }

    match action {
      :wait => {}
      :open => contents.is_open = true
      :close => contents = Contents { ..contents, is_open: false, is_harmed: false }
      :shake => if contents.is_harmed and Luck.is_one_in(@odds) { contents.spilled += 1 }
    }
  }

  fn save(self, edit contents: Contents) -> Contents {
    contents.saves += 1
    saved = contents
    if @flaw == :any_save and contents.is_open { contents.is_harmed = true }
    saved
  }

  fn restore(self, saved: Contents) -> Contents {
    does_harm = match @flaw {
      :any_restore => true
      :any_save => false
      :third_restore => saved.restores == 2
      :third_save => saved.saves == 3 and saved.restores == 0
      :second_session => saved.was_restored
      :second_save => saved.was_saved and not saved.was_restored
    }

    is_harmed = saved.is_harmed or (does_harm and saved.is_open)
    Contents { ..saved, is_harmed, restores: saved.restores + 1 }
  }

  fn observe(self, contents: Contents) -> Int { contents.spilled }

  fn duplicate(self, contents: Contents) -> Contents? {
    if @can_duplicate { contents } else { none }
  }
}

fn Jar.check(self, script: List<Action>, seed: Int) -> Report<Action, Int> {
  continuations = [List.filled(16, Action.shake), List.filled(24, Action.shake)]
  with Luck = Dice { rng: random.stream(seed, 1) } {
    savecheck.check(self, [script], continuations, Options { breadth: 0, confirmations: 2 })
  }
}

test "once replays vary, the stretches are those of a loss that always shows" (
  flaw: Flaw,
  can_duplicate: Bool,
  seed: Int,
) {
  var rng = random.new(seed)
  script = [Action.wait, :open] + List.filled_by(6, _ => Action.all[rng.below(4)])
  certain = Jar { flaw, odds: 1, can_duplicate }.check(script, seed)
  expect certain is :unsafe(_)

  report = Jar { flaw, odds: 30, can_duplicate }.check(script, seed)
  if report.failures().any(failure => not failure.is_steady) {
    expect ways_and_ends(report) == ways_and_ends(certain)
  }

  // However hard it looked, each point has a failure of its own, which did show a spill.
  for stretch in report.stretches() {
    for offset, failure in stretch.failures {
      expect failure.trial.lead_in() == script[..stretch.first + offset]
      expect failure.trial.saving == stretch.saving
      expect failure.difference.actual is :observed(spilled) and spilled > 0
    }
  }
}
