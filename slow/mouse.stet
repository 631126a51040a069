// Checks a short script that loses a charge, among 200 recordings of a mouse, with 40 seeds.
// It takes most of a minute, once `stet build` has optimized it.
import savecheck { Difference, Options }
import ../tests/support/arena { Arena, Move }

fn finds_the_charge(seed: Int) -> Bool {
  scripts: List<List<Move>> = [[:hit, :charge]]
  aims = List.filled_by(200, script => List.filled_by(10, at => Move.aim(10 * script + at)))
  arena = Arena { flaw: :forgets_charge }
  savecheck.check(arena, scripts + aims, options: Options { seed }).stretches() is [stretch]
    and (stretch.script, stretch.first, stretch.last) == (0, 2, 2)
    and stretch.opened_by == :charge
    and stretch.failures[0].trial.continuation() == [:hit]
    and stretch.failures[0].difference
      == Difference<Int> { hidden_for: 1, expected: :observed(6), actual: :observed(2) }
}

fn main() -> u8 {
  missed = List.filled_by(40, seed => seed).filter(seed => not finds_the_charge(seed))
  Console.print("The charge was missed with these seeds: {missed}")
  if missed.is_empty() { 0 } else { 1 }
}
