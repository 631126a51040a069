// A restore draws a new seed, which seldom shows: loot drops in one fight of 100.
import savecheck { Computation, Place, Report, Saving }

type Action = walk | enter | fight | leave
data Hero { seed: Int = 1, loot: Int = 0, steps: Int = 0, is_inside: Bool = false }

fn Hero.fight(edit self) {
  @seed = @seed * 48_271 % 2_147_483_647
  if @seed % 100 == 0 { @loot += 1 }
}

fn new_seed() -> Int { 1 + Random.below(2_147_483_646) }

data Hunt {}

Hunt is Computation {
  fn start(self) -> Hero { Hero {} }

  fn step(self, edit hero: Hero, action: Action) {
    if action == :fight { hero.fight() } else { hero.steps += 1 }
  }

  fn save(self, edit hero: Hero) -> (Int, Int) { (hero.steps, hero.loot) }

  fn restore(self, saved: (Int, Int)) -> Hero {
    Hero { seed: new_seed(), steps: saved.0, loot: saved.1 }
  }

  fn observe(self, hero: Hero) -> (Int, Int) { (hero.steps, hero.loot) }
}

// The seed only matters inside, and going in sets it.
data Cave {}

Cave is Computation {
  fn start(self) -> Hero { Hero {} }

  fn step(self, edit hero: Hero, action: Action) {
    match action {
      :walk => {}
      :enter => hero = Hero { ..hero, seed: 1, is_inside: true }
      :fight => if hero.is_inside { hero.fight() }
      :leave => hero.is_inside = false
    }
  }

  fn save(self, edit hero: Hero) -> (Int, Bool) { (hero.loot, hero.is_inside) }

  fn restore(self, saved: (Int, Bool)) -> Hero {
    Hero { seed: new_seed(), loot: saved.0, is_inside: saved.1 }
  }

  fn observe(self, hero: Hero) -> Int { hero.loot }
}

fn outline<Observation: Owned + Copy>(
  report: Report<Action, Observation>,
) -> List<(Saving, Int, Int, Action?, Action?)> {
  report.stretches()
    .map(each => (each.saving, each.first, each.last, each.opened_by, each.closed_by))
}

test "a seed that's lost at every point is one stretch, whose ends may be wrong" {
  set_time_limit(120s)
  script = List.filled_by(40, at => if at % 2 == 0 { Action.walk } else { :fight })
  reports = List.filled_by(10, _ => savecheck.check(Hunt {}, [script]))
  expect reports.count(report => outline(report) == [(:resume, 0, 40, none, none)]) >= 9
  for report in reports {
    expect "{report}".contains("Replays vary") and "{report}".contains("its ends may be wrong")
  }
}

test "a seed that only matters inside is one stretch, from going in to coming out" {
  set_time_limit(120s)
  script: List<Action> = [:walk, :enter, :fight, :walk, :fight, :leave, :walk]
  reports = List.filled_by(20, _ => savecheck.check(Cave {}, [script]))
  expect reports.count(report => outline(report) == [(:resume, 2, 5, :enter, :leave)]) >= 18
  for report in reports {
    expect report.stretches().all(each => 2 <= each.first and each.last <= 5)
  }
}

test "a stretch whose replays vary is one cause, which isn't cut down" {
  set_time_limit(120s)
  script: List<Action> = [:walk, :enter, :fight, :walk, :fight, :leave, :walk]
  diagnoses = List.filled_by(10, _ => savecheck.diagnose(Cave {}, [script])).filter(each => {
    outline(each.report) == [(:resume, 2, 5, :enter, :leave)]
      and each.report.failures().any(failure => not failure.is_steady)
  })

  expect not diagnoses.is_empty()
  for diagnosis in diagnoses {
    failures = diagnosis.report.failures()
    expect diagnosis.causes is [cause]
      and not cause.is_steady
      and cause.places == [Place { script: 0, first: 2, last: 5 }]
      and cause.failures == failures
      and failures.any(each => each.trial == cause.trial and each.difference == cause.difference)

    expect "{diagnosis}".contains("Replays vary, so it wasn't cut down.")
      and "{diagnosis}".contains("its ends may be wrong")
  }
}

// Going in sets the seed, and opening the chest gives loot with one seed in six.
type Move = walk | enter | open
data Treasury {}

Treasury is Computation {
  fn start(self) -> Hero { Hero {} }

  fn step(self, edit hero: Hero, move: Move) {
    if move == :enter { hero = Hero { ..hero, seed: 0, is_inside: true } }
    if move == :open and hero.is_inside {
      if hero.seed % 6 == 0 { hero.loot += 1 }
      hero.is_inside = false
    }
  }

  fn save(self, edit hero: Hero) -> Hero { Hero { ..hero, seed: 0 } }
  fn restore(self, saved: Hero) -> Hero { Hero { ..saved, seed: Random.below(1_000_000) } }
  fn observe(self, hero: Hero) -> Int { hero.loot }
  fn duplicate(self, hero: Hero) -> Hero? { hero }
}

test "a loss that shows five times in six isn't steady, though some of its replays all agree" {
  set_time_limit(120s)
  round: List<Move> = [:walk, :enter, :open, :walk]
  script = List.filled(10, round).flat_map(each => each)
  for _ in 0..20 {
    diagnosis = savecheck.diagnose(Treasury {}, [script])
    expect diagnosis.report.failures().map(failure => failure.is_steady) == List.filled(10, false)
    expect diagnosis.causes.map(cause => cause.is_steady) == List.filled(10, false)
  }
}
