// Checks a small game's saves, and prints the report.
import savecheck { Computation, Problem }
import ./dungeon { Hero, Move }

data Game {}
data Screen { room: Int, health: Int }

Game is Computation {
  fn start(self) -> Hero { Hero {} }
  fn step(self, edit hero: Hero, move: Move) { hero.play(move) }
  fn save(self, edit hero: Hero) -> Text { hero.save() }

  fn restore(self, saved: Text) -> Hero {
    dungeon.load(saved) catch e { fail Problem(e) }
  }

  fn observe(self, hero: Hero) -> Screen { Screen { room: hero.room, health: hero.health } }
  fn duplicate(self, hero: Hero) -> Hero? { hero }  // Optional, for speed.
}

const script: List<Move> = [:walk, :eat_mushroom, :walk, :rest, :drink_antidote, :walk]

fn main() {
  report = savecheck.check(Game {}, [script])
  Console.print("{report}")
}
