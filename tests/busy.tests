// A complete save, whose restore fails now and then.
import random
import savecheck { Computation, Options, Problem, Report, Saving }

port Drive {
  is_busy() -> Bool
}

shared type Flaky { rng: random.Rng, odds: Int }

Flaky is Drive {
  fn is_busy(edit self) -> Bool { @rng.below(@odds) == 0 }
}

type Move = walk | enter | open
data Tally {}

Tally is Computation {
  fn start(self) -> Int { 0 }

  fn step(self, edit count: Int, move: Move) {
    if move == :open { count += 1 }
  }

  fn save(self, edit count: Int) -> Int { count }

  fn restore(self, saved: Int) -> Int {
    if Drive.is_busy() { fail Problem("busy") }
    saved
  }

  fn observe(self, count: Int) -> Int { count }
}

const round: List<Move> = [:walk, :enter, :open, :walk]

fn check(script: List<Move>, odds: Int, seed: Int) -> Report<Move, Int> {
  with Drive = Flaky { rng: random.new(seed), odds } {
    savecheck.check(Tally {}, [script], options: Options { breadth: 0 })
  }
}

fn savings_in(report: Report<Move, Int>) -> List<Saving> {
  if report is :inconclusive(trial, _) { return [trial.saving] }
  report.stretches().map(each => each.saving) + report.failures().map(each => each.trial.saving)
}

test "a restore that seldom fails isn't a second session that has no first" {
  set_time_limit(120s)
  script = List.filled(10, round).flat_map(each => each)
  for seed in 0..200 {
    expect not savings_in(check(script, 100, seed)).has(:resume_after([]))
  }
}

// The place of a way of saving in README.md's table. One that has no first session has none.
fn rank(saving: Saving) -> Int? {
  match saving {
    :resume => 0
    :save_and_continue => 1
    :resume_repeatedly(_) => 2
    :save_repeatedly(_) => 3
    :resume_after([_, ..]) => 4
    :resume_after_saves([_, ..]) => 5
    else => none
  }
}

test "whichever restores fail, a report has real ways of saving, in order, and no point twice" (
  seed: Int,
) {
  var rng = random.new(seed)
  for _ in 0..20 {
    report = check(round[..1 + rng.below(4)], odds: 2 + rng.below(40), rng.below(1_000_000))
    expect savings_in(report).all(saving => rank(saving) is not none)
    expect report.stretches().filter_map(stretch => rank(stretch.saving)).is_sorted()
    tried = report.failures().map(failure => (failure.trial.saving, failure.trial.save_point))
    expect tried.all(each => tried.count(other => other == each) == 1)
  }
}
