// A cut is only kept if it fails as steadily as a reported failure does.
import savecheck { Computation, Diagnosis, Options, Trial }

port Luck {
  loses() -> Bool
}

// Says whether each restore that asks loses its coins, over and over.
shared type Cycle { losses: List<Bool>, asked: Int = 0 }

Cycle is Luck {
  fn loses(edit self) -> Bool {
    @asked += 1
    @losses[(@asked - 1) % @losses.size]
  }
}

// A restore always loses coins that were earned after a wait, and others by luck. No script earns
// any without waiting, so only a cut does.
type Action = wait | earn
data Wallet {}
data Money { coins: Int = 0, has_waited: Bool = false }

Wallet is Computation {
  fn start(self) -> Money { Money {} }

  fn step(self, edit money: Money, action: Action) {
    if action == :wait { money.has_waited = true } else { money.coins += 1 }
  }

  fn save(self, edit money: Money) -> Money { money }

  fn restore(self, saved: Money) -> Money {
    if saved.coins > 0 and (saved.has_waited or Luck.loses()) { Money {} } else { saved }
  }

  fn observe(self, money: Money) -> Int { money.coins }
}

fn diagnose(losses: List<Bool>, confirmations: savecheck.Count) -> Diagnosis<Action, Int> {
  with Luck = Cycle { losses } {
    savecheck.diagnose(Wallet {}, [[:wait, :earn]], options: Options { breadth: 0, confirmations })
  }
}

test "a cut is kept if it fails in its first run and in every replay, and not if it's one short" {
  confirmations: savecheck.Count = each(1, 2, 8)
  expect diagnose(List.filled(confirmations + 1, true) + [false], confirmations).causes is [cut]
    and cut.trial == Trial<Action>.new([:earn], [])

  expect diagnose(List.filled(confirmations, true) + [false], confirmations).causes is [whole]
    and whole.is_steady
    and whole.trial == Trial<Action>.new([:wait, :earn], [])
}

test "a cut whose replay has one fluke is tried again" {
  expect diagnose([true, true, false] + List.filled(9, true), 8).causes is [cause]
    and cause.trial == Trial<Action>.new([:earn], [])
}
