// Diagnoses recordings whose failures each need 1,000 inputs. Each has to take under 10 s.
import random
import savecheck { Cause, Computation, Difference, Place, Problem, Trial }

type Deed = walk | coin | attack | fight | flee

// Its save writes the coins with commas, which its restore can't read.
data Purse {}

Purse is Computation {
  fn start(self) -> Int { 0 }

  fn step(self, edit coins: Int, deed: Deed) {
    if deed == :coin { coins += 1 }
  }

  fn save(self, edit coins: Int) -> Text { coins.with_commas() }
  fn restore(self, saved: Text) -> Int { saved.to_int() else fail Problem("not a number") }
  fn observe(self, coins: Int) -> Int { coins }
  fn duplicate(self, coins: Int) -> Int? { coins }
}

// Every input takes a minute, and the save forgets them.
data Calendar {}
data World { minutes: Int = 0, is_fighting: Bool = false }

Calendar is Computation {
  fn start(self) -> World { World {} }

  fn step(self, edit world: World, deed: Deed) {
    world.minutes += 1
    if deed is :fight | :flee { world.is_fighting = deed == :fight }
  }

  fn allows_saving(self, world: World) -> Bool { not world.is_fighting }
  fn save(self, edit world: World) -> Bool { world.is_fighting }
  fn restore(self, is_fighting: Bool) -> World { World { is_fighting } }
  fn observe(self, world: World) -> Int { world.minutes / 1_000 }
  fn duplicate(self, world: World) -> World? { world }
}

fn has_one_lost_purse() -> Bool {
  script = List.filled_by(4_000, at => if at % 2 == 0 { Deed.coin } else { :walk })
  savecheck.diagnose(Purse {}, [script]).causes is [cause]
    and cause.places == [Place { script: 0, first: 1_999, last: 4_000 }]
    and cause.trial == Trial<Deed>.new(List.filled(1_000, Deed.coin), [])
    and cause.difference == Difference<Int> {
      hidden_for: 0,
      expected: :observed(1_000),
      actual: :restore_failed("not a number"),
    }
}

fn is_lost_minute(cause: Cause<Deed, Int>) -> Bool {
  cause.trial.lead_in().size == 1
    and cause.trial.continuation().size == 999
    and (cause.difference.expected, cause.difference.actual) == (:observed(1), :observed(0))
}

fn has_few_lost_clocks() -> Bool {
  var rng = random.new(1)
  script = List.filled_by(2_000, _ => if rng.chance(0.5) { Deed.walk } else { :attack })
  causes = savecheck.diagnose(Calendar {}, [script]).causes
  1 <= causes.size <= 2
    and causes.all(cause => is_lost_minute(cause))
    and causes.sum(cause => cause.point_count()) == 2_000
}

fn has_one_lost_clock_among_fights() -> Bool {
  round = List.filled(6, Deed.walk) + [Deed.fight, :attack, :attack, :flee]
  savecheck.diagnose(Calendar {}, [List.filled(100, round).flat_map(each => each)]).causes
      is [cause]
    and is_lost_minute(cause)
    and cause.trial.lead_in() == [:walk]
    and cause.point_count() == 700
}

fn is_quick_and_right(name: Str, is_right: fn() -> Bool) -> Bool {
  began = Clock.monotonic()
  was_right = is_right()
  took = Clock.monotonic() - began
  Console.print("{name} was {if was_right { "right" } else { "wrong" }}, and took {took}.")
  was_right and took < 10s
}

fn main() -> u8 {
  passed = [
    is_quick_and_right("The purse", has_one_lost_purse),
    is_quick_and_right("The clock", has_few_lost_clocks),
    is_quick_and_right("The clock among fights", has_one_lost_clock_among_fights),
  ]

  if passed.has(false) { 1 } else { 0 }
}
