// Diagnoses recordings of thousands of inputs: one with thousands of stretches, and one whose
// damage hides for hundreds of inputs that can't be cut out. Each has to take under a minute.
import savecheck { Computation, Trial }

type Deed = walk | rest | poison

// Poison takes effect after `delay` inputs, and the save forgets it.
data Quest { delay: Int }
data Hero { health: Int = 100, timer: Int = 0 }

Quest is Computation {
  fn start(self) -> Hero { Hero {} }

  fn step(self, edit hero: Hero, deed: Deed) {
    if hero.timer > 0 {
      hero.timer -= 1
      if hero.timer == 0 { hero.health -= 10 }
    }

    if deed == :poison { hero.timer = @delay }
  }

  fn save(self, edit hero: Hero) -> Int { hero.health }
  fn restore(self, health: Int) -> Hero { Hero { health } }
  fn observe(self, hero: Hero) -> Int { hero.health }
  fn duplicate(self, hero: Hero) -> Hero? { hero }
}

// Whether a script that's poisoned in each of its rounds has one cause, which is the first poison.
fn has_one_cause(wait: List<Deed>, rounds: Size) -> Bool {
  script = List.filled(rounds, [Deed.walk, :poison] + wait).flat_map(round => round)
  began = Clock.monotonic()
  diagnosis = savecheck.diagnose(Quest { delay: wait.size }, [script])
  took = Clock.monotonic() - began
  Console.print("{"{diagnosis}".lines()[0]} That took {took}.")

  took < 1m
    and diagnosis.causes is [cause]
    and cause.point_count() == rounds * wait.size
    and cause.trial == Trial<Deed>.new([:poison], wait)
}

fn main() -> u8 {
  long_wait = List.filled_by(600, at => if at % 3 == 0 { Deed.rest } else { :walk })
  if has_one_cause([:walk, :walk, :walk], 2_000) and has_one_cause(long_wait, 3) { 0 } else { 1 }
}
