// A cut is only kept if it fails as steadily as a reported failure does.
import savecheck { Computation, Diagnosis, Options, Trial }

port Luck {
  loses() -> Bool
}

// Says whether each restore that asks loses its coins, over and over.
shared type Cycle { losses: List<Bool>, asked: Int = 0 }

Cycle is Luck {
  fn loses(edit self) -> Bool {
    @asked += 1
    @losses[(@asked - 1) % @losses.size]
  }
}

// A restore always loses coins that were earned after a wait, and others by luck. No script earns
// any without waiting, so only a cut does.
type Action = wait | earn
data Wallet {}
data Money { coins: Int = 0, has_waited: Bool = false }

Wallet is Computation {
  fn start(self) -> Money { Money {} }

  fn step(self, edit money: Money, action: Action) {
    if action == :wait { money.has_waited = true } else { money.coins += 1 }
  }

  fn save(self, edit money: Money) -> Money { money }

  fn restore(self, saved: Money) -> Money {
    if saved.coins > 0 and (saved.has_waited or Luck.loses()) { Money {} } else { saved }
  }

  fn observe(self, money: Money) -> Int { money.coins }
}

fn diagnose(losses: List<Bool>, confirmations: savecheck.Count) -> Diagnosis<Action, Int> {
  with Luck = Cycle { losses } {
    savecheck.diagnose(Wallet {}, [[:wait, :earn]], options: Options { breadth: 0, confirmations })
  }
}

test "a cut is kept if it fails in its first run and in every replay, and not if it's one short" {
  confirmations: savecheck.Count = each(1, 2, 8)
  expect diagnose(List.filled(confirmations + 1, true) + [false], confirmations).causes is [cut]
    and cut.trial == Trial<Action>.new([:earn], [])

  expect diagnose(List.filled(confirmations, true) + [false], confirmations).causes is [whole]
    and whole.is_steady
    and whole.trial == Trial<Action>.new([:wait, :earn], [])
}

test "a cut whose replay has one fluke is tried again" {
  expect diagnose([true, true, false] + List.filled(9, true), 8).causes is [cause]
    and cause.trial == Trial<Action>.new([:earn], [])
}

// It shows a NaN if it's divided before anything has been added.
type Operation = add | divide
data Average {}

Average is Computation {
  fn start(self) -> F64 { 0.0 }

  fn step(self, edit value: F64, operation: Operation) {
    value = if operation == :add { value + 2.0 } else { value / value }
  }

  fn save(self, edit value: F64) -> F64 { value }

  fn restore(self, saved: F64) -> F64 {
    if saved == 1.0 { 5.0 } else { saved }
  }

  fn observe(self, value: F64) -> F64 { value }
}

test "a NaN that only a cut shows is a disagreement, as in a check" {
  scripts: List<List<Operation>> = [[:add, :divide]]
  expect savecheck.check(Average {}, scripts, options: Options { breadth: 0 }) is :unsafe(_)
  diagnosis = savecheck.diagnose(Average {}, scripts, options: Options { breadth: 0 })
  expect diagnosis.causes.is_empty() and "{diagnosis}".contains("isn't even equal to itself")
}
