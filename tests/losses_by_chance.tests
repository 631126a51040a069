// A loss that only shows by chance gives the same stretches as one that always shows, with a
// warning.
import random
import savecheck { Computation, Options, Place, Report, Saving }
import ./support/outlines { ways_and_ends }

// A generated test's own random numbers aren't evenly spread, so these come from its seed.
port Luck {
  is_one_in(odds: Int) -> Bool
}

shared type Dice { rng: random.Rng }

Dice is Luck {
  fn is_one_in(edit self, odds: Int) -> Bool { @rng.below(odds) == 0 }
}

// What it takes to do harm, with a case for each way of saving.
type Flaw = any_restore | any_save | third_restore | third_save | second_session | second_save

// Harm is only done while the lid is open, and it lasts until that's closed. Meanwhile, a shake
// spills a drop one time in `odds`.
type Touch = wait | open | close | shake
data Jar { flaw: Flaw, odds: Int, can_duplicate: Bool }

data Contents {
  is_open: Bool = false,
  is_harmed: Bool = false,
  spilled: Int = 0,
  saves: Int = 0,  // These two are counted since the last input.
  restores: Int = 0,
  was_saved: Bool = false,  // These two are about the time before it.
  was_restored: Bool = false,
}

Jar is Computation {
  fn start(self) -> Contents { Contents {} }

  fn step(self, edit contents: Contents, action: Touch) {
    contents = Contents {
      ..contents,
      saves: 0,
      restores: 0,
      was_saved: contents.was_saved or contents.saves > 0,
      was_restored: contents.was_restored or contents.restores > 0,
    }

    match action {
      :wait => {}
      :open => contents.is_open = true
      :close => contents = Contents { ..contents, is_open: false, is_harmed: false }
      :shake => if contents.is_harmed and Luck.is_one_in(@odds) { contents.spilled += 1 }
    }
  }

  fn save(self, edit contents: Contents) -> Contents {
    contents.saves += 1
    saved = contents
    if @flaw == :any_save and contents.is_open { contents.is_harmed = true }
    saved
  }

  fn restore(self, saved: Contents) -> Contents {
    does_harm = match @flaw {
      :any_restore => true
      :any_save => false
      :third_restore => saved.restores == 2
      :third_save => saved.saves == 3 and saved.restores == 0
      :second_session => saved.was_restored
      :second_save => saved.was_saved and not saved.was_restored
    }

    is_harmed = saved.is_harmed or (does_harm and saved.is_open)
    Contents { ..saved, is_harmed, restores: saved.restores + 1 }
  }

  fn observe(self, contents: Contents) -> Int { contents.spilled }

  fn duplicate(self, contents: Contents) -> Contents? {
    if @can_duplicate { contents } else { none }
  }
}

fn Jar.check(self, script: List<Touch>, seed: Int) -> Report<Touch, Int> {
  continuations = [List.filled(16, Touch.shake), List.filled(24, Touch.shake)]
  with Luck = Dice { rng: random.stream(seed, 1) } {
    savecheck.check(self, [script], continuations, Options { breadth: 0, confirmations: 2 })
  }
}

test "once replays vary, the stretches are those of a loss that always shows" (
  flaw: Flaw,
  can_duplicate: Bool,
  seed: Int,
) {
  var rng = random.new(seed)
  script = [Touch.wait, :open] + List.filled_by(6, _ => Touch.all[rng.below(4)])
  certain = Jar { flaw, odds: 1, can_duplicate }.check(script, seed)
  expect certain is :unsafe(_)

  report = Jar { flaw, odds: 30, can_duplicate }.check(script, seed)
  if report.failures().any(failure => not failure.is_steady) {
    expect ways_and_ends(report) == ways_and_ends(certain)
  }

  // However hard it looked, each point has a failure of its own, which did show a spill.
  for stretch in report.stretches() {
    for offset, failure in stretch.failures {
      expect failure.trial.lead_in() == script[..stretch.first + offset]
      expect failure.trial.saving == stretch.saving
      expect failure.difference.actual is :observed(spilled) and spilled > 0
    }
  }
}

// A restore draws a new seed, which seldom shows: loot drops in one fight of 100.
type Action = walk | enter | fight | leave
data Hero { seed: Int = 1, loot: Int = 0, steps: Int = 0, is_inside: Bool = false }

fn Hero.fight(edit self) {
  @seed = @seed * 48_271 % 2_147_483_647
  if @seed % 100 == 0 { @loot += 1 }
}

fn new_seed() -> Int { 1 + Random.below(2_147_483_646) }

data Hunt {}

Hunt is Computation {
  fn start(self) -> Hero { Hero {} }

  fn step(self, edit hero: Hero, action: Action) {
    if action == :fight { hero.fight() } else { hero.steps += 1 }
  }

  fn save(self, edit hero: Hero) -> (Int, Int) { (hero.steps, hero.loot) }

  fn restore(self, saved: (Int, Int)) -> Hero {
    Hero { seed: new_seed(), steps: saved.0, loot: saved.1 }
  }

  fn observe(self, hero: Hero) -> (Int, Int) { (hero.steps, hero.loot) }
}

// The seed only matters inside, and going in sets it.
data Cave {}

Cave is Computation {
  fn start(self) -> Hero { Hero {} }

  fn step(self, edit hero: Hero, action: Action) {
    match action {
      :walk => {}
      :enter => hero = Hero { ..hero, seed: 1, is_inside: true }
      :fight => if hero.is_inside { hero.fight() }
      :leave => hero.is_inside = false
    }
  }

  fn save(self, edit hero: Hero) -> (Int, Bool) { (hero.loot, hero.is_inside) }

  fn restore(self, saved: (Int, Bool)) -> Hero {
    Hero { seed: new_seed(), loot: saved.0, is_inside: saved.1 }
  }

  fn observe(self, hero: Hero) -> Int { hero.loot }
}

fn outline<Observation: Owned + Copy>(
  report: Report<Action, Observation>,
) -> List<(Saving, Int, Int, Action?, Action?)> {
  report.stretches()
    .map(each => (each.saving, each.first, each.last, each.opened_by, each.closed_by))
}

test "a seed that's lost at every point is one stretch, whose ends may be wrong" {
  set_time_limit(120s)
  script = List.filled_by(40, at => if at % 2 == 0 { Action.walk } else { :fight })
  reports = List.filled_by(10, _ => savecheck.check(Hunt {}, [script]))
  expect reports.count(report => outline(report) == [(:resume, 0, 40, none, none)]) >= 9
  for report in reports {
    expect "{report}".contains("Replays vary") and "{report}".contains("its ends may be wrong")
  }
}

test "a seed that only matters inside is one stretch, from going in to coming out" {
  set_time_limit(120s)
  script: List<Action> = [:walk, :enter, :fight, :walk, :fight, :leave, :walk]
  reports = List.filled_by(20, _ => savecheck.check(Cave {}, [script]))
  expect reports.count(report => outline(report) == [(:resume, 2, 5, :enter, :leave)]) >= 18
  for report in reports {
    expect report.stretches().all(each => 2 <= each.first and each.last <= 5)
  }
}

test "a stretch whose replays vary is one cause, which isn't cut down" {
  set_time_limit(120s)
  script: List<Action> = [:walk, :enter, :fight, :walk, :fight, :leave, :walk]
  diagnoses = List.filled_by(10, _ => savecheck.diagnose(Cave {}, [script])).filter(each => {
    outline(each.report) == [(:resume, 2, 5, :enter, :leave)]
      and each.report.failures().any(failure => not failure.is_steady)
  })

  expect not diagnoses.is_empty()
  for diagnosis in diagnoses {
    failures = diagnosis.report.failures()
    expect diagnosis.causes is [cause]
      and not cause.is_steady
      and cause.places == [Place { script: 0, first: 2, last: 5 }]
      and cause.failures == failures
      and failures.any(each => each.trial == cause.trial and each.difference == cause.difference)

    expect "{diagnosis}".contains("Replays vary, so it wasn't cut down.")
      and "{diagnosis}".contains("its ends may be wrong")
  }
}

// Going in sets the seed, and opening the chest gives loot with one seed in six.
type Move = walk | enter | open
data Treasury {}

Treasury is Computation {
  fn start(self) -> Hero { Hero {} }

  fn step(self, edit hero: Hero, move: Move) {
    if move == :enter { hero = Hero { ..hero, seed: 0, is_inside: true } }
    if move == :open and hero.is_inside {
      if hero.seed % 6 == 0 { hero.loot += 1 }
      hero.is_inside = false
    }
  }

  fn save(self, edit hero: Hero) -> Hero { Hero { ..hero, seed: 0 } }
  fn restore(self, saved: Hero) -> Hero { Hero { ..saved, seed: Random.below(1_000_000) } }
  fn observe(self, hero: Hero) -> Int { hero.loot }
  fn duplicate(self, hero: Hero) -> Hero? { hero }
}

test "a loss that shows five times in six isn't steady, though some of its replays all agree" {
  set_time_limit(120s)
  round: List<Move> = [:walk, :enter, :open, :walk]
  script = List.filled(10, round).flat_map(each => each)
  for _ in 0..20 {
    diagnosis = savecheck.diagnose(Treasury {}, [script])
    expect diagnosis.report.failures().map(failure => failure.is_steady) == List.filled(10, false)
    expect diagnosis.causes.map(cause => cause.is_steady) == List.filled(10, false)
  }
}

// Its seed is left out of the save, and a restore picks a new one.
data Reseeded {}
data Roller { seed: Int, roll: Int }

Reseeded is Computation {
  fn start(self) -> Roller { Roller { seed: 1, roll: 0 } }

  fn step(self, edit dice: Roller, sides: Int) {
    dice.seed = dice.seed * 48_271 % 2_147_483_647
    dice.roll = dice.seed % sides
  }

  fn save(self, edit dice: Roller) -> Int { dice.roll }
  fn restore(self, roll: Int) -> Roller { Roller { seed: 1 + Random.below(1_000_000), roll } }
  fn observe(self, dice: Roller) -> Int { dice.roll }
}

test "a restore that's random is to blame, though its failures aren't steady" {
  report = savecheck.check(Reseeded {}, [[20, 20, 20, 20]])
  expect report.stretches()[0].first == 0 and report.stretches()[0].opened_by is none
  expect report.failures().all(failure => not failure.is_steady)
  expect "{report}".contains("Open from the start") and "{report}".contains("Replays vary")
}
