#!/bin/sh
# The package's claims can't be proved for a computation that has effects. A user who has one must
# still be able to prove claims of their own, without being asked for those. A user whose computation
# has none must be able to build on them, even if its inputs are floats.
set -e
package=$PWD
user=$(mktemp -d)
trap 'rm -rf "$user"' EXIT
cd "$user"
stet new . tool empty
stet add "$package" local/savecheck
rm -f src/main.tests

cat > src/main.stet <<'END'
import local/savecheck { Computation }

data Dice {}

Dice is Computation {
  fn start(self) -> Int { 0 }
  fn step(self, edit roll: Int, _input: Int) { roll = Random.below(6) }
  fn save(self, edit roll: Int) -> Int { roll }
  fn restore(self, saved: Int) -> Int { saved }
  fn observe(self, roll: Int) -> Int { roll }
}

fn first_unsafe_point() -> Int? {
  claim if result is some(point) { point >= 0 }

  report = savecheck.check(Dice {}, [[1]])
  failure = try report.failures().first()
  _ = savecheck.replay(Dice {}, failure.trial) catch _ { return none }
  _ = savecheck.diagnose(Dice {}, [[1]])
  failure.trial.save_point
}

data Ratio {}

Ratio is Computation {
  fn start(self) -> F64 { 1.0 }
  fn step(self, edit ratio: F64, divisor: F64) { ratio /= divisor }
  fn save(self, edit ratio: F64) -> F64 { ratio }
  fn restore(self, saved: F64) -> F64 { saved }
  fn observe(self, ratio: F64) -> F64 { ratio }
  fn duplicate(self, ratio: F64) -> F64? { ratio }
}

fn first_unsafe_script() -> Int? {
  claim if result is some(script) { script == 0 }

  report = savecheck.check(Ratio {}, [[2.0]])
  stretch = try report.stretches().first()
  stretch.script
}

fn main() { Console.print("{first_unsafe_point() else -1} {first_unsafe_script() else -1}") }
END

stet prove
