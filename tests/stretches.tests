// What a check's report says of a script.
import savecheck { Computation }
import ./support/arena { Arena, Move }
import ./support/outlines { ends, scripts_and_ends }

const duel: List<Move> = [:wait, :charge, :wait, :wait, :hit, :hit, :charge, :hit]

test "a complete save is safe" {
  expect savecheck.check(Arena { flaw: :flawless }, [duel, []]) is :safe
}

test "a stretch names the inputs that open and close it, and how long the damage hides" {
  report = savecheck.check(Arena { flaw: :forgets_charge }, [duel])
  expect ends(report) == [(2, 4), (7, 7)]
  expect report.stretches().map(each => each.hidden_for()) == [(1, 3), (1, 1)]
  expect report.stretches().all(each => each.opened_by == :charge and each.closed_by == :hit)
}

test "a stretch that reaches the end of its script isn't closed" {
  report = savecheck.check(Arena { flaw: :forgets_score }, [[:wait], duel])
  expect scripts_and_ends(report) == [(1, 5, 8)]
  expect report.stretches()[0].closed_by is none
}

test "a failure's continuation ends at the first difference, and replays" {
  arena = Arena { flaw: :forgets_charge }
  failure = savecheck.check(arena, [duel]).failures()[0]
  expect failure.trial.save_point == 2 and failure.is_steady
  expect failure.trial.lead_in() == [:wait, :charge]
  expect failure.trial.continuation() == [:wait, :wait, :hit]
  expect savecheck.replay(arena, failure.trial) == failure.difference
}

// A total whose saves each have a different random stamp.
data Stamped {}

Stamped is Computation {
  fn start(self) -> Int { 0 }
  fn step(self, edit total: Int, amount: Int) { total += amount }
  fn save(self, edit total: Int) -> (Int, List<u8>) { (total, Random.bytes(16)) }
  fn restore(self, saved: (Int, List<u8>)) -> Int { saved.0 }
  fn observe(self, total: Int) -> Int { total }
}

test "saves that differ only in their bytes lose nothing" {
  expect savecheck.check(Stamped {}, [[1, 2, 3]]) is :safe
}
