// A stretch is followed to its real ends, even where its damage is hard to find.
import savecheck { Computation, Options }
import ./support/outlines { ends }
import ./support/vault { Action, Vault, Works }

test "a stretch is followed back to the input that opened it" {
  vault = Vault { turns_needed: 3 }
  report =
    savecheck.check(vault, [[:wait, :pay, :turn, :turn, :turn]], [[:pull]], Options { breadth: 0 })
  expect ends(report) == [(2, 5)]
  expect report.stretches()[0].opened_by == :pay
  expect report.failures()[0].trial.continuation() == [:turn, :turn, :turn, :pull]
  expect report.failures().all(each => savecheck.replay(vault, each.trial) == each.difference)
}

test "a stretch goes on past the last input that shows it, to the one that closes it" {
  script: List<Action> = [:pay, :pull, :wait, :refund, :wait]
  report = savecheck.check(Vault { turns_needed: 0 }, [script], options: Options { breadth: 0 })
  expect ends(report) == [(1, 3)]
  expect report.stretches()[0].closed_by == :refund
}

// It shows whether there's credit, but only to a pull on exactly this turn.
data TimeLock { opens_on: Int }

TimeLock is Computation {
  fn start(self) -> Works { Works { credit: 1 } }

  fn step(self, edit works: Works, action: Action) {
    if action == :turn { works.turns += 1 }
    if action == :pull and works.turns == @opens_on { works.shown = works.credit }
  }

  fn save(self, edit works: Works) -> Works { Works { ..works, credit: 0 } }
  fn restore(self, saved: Works) -> Works { saved }
  fn observe(self, works: Works) -> Int { works.shown }
}

test "a stretch goes on as far as its failure follows the script" {
  lock = TimeLock { opens_on: 3 }
  script: List<Action> = [:turn, :turn, :turn, :turn]
  report = savecheck.check(lock, [script], [[:turn, :turn, :turn, :pull]], Options { breadth: 0 })
  expect ends(report) == [(0, 3)]
  expect report.failures().map(each => each.difference.hidden_for) == [4, 3, 2, 1]
  expect report.failures().all(each => savecheck.replay(lock, each.trial) == each.difference)
}

test "a stretch is followed out to both ends of its script" {
  // The continuation shows the damage at only one of the three points.
  continuation = List.filled(each(0..=2), Action.turn) + [Action.pull]
  report = savecheck.check(TimeLock { opens_on: 2 }, [[:turn, :turn]], [continuation], Options {
    breadth: 0,
  })

  expect report.stretches() is [stretch]
    and (stretch.first, stretch.last) == (0, 2)
    and stretch.saving == :resume
}

// A payment shows 20 inputs later, unless another one starts the wait again. The save forgets it.
data Cheque {}

Cheque is Computation {
  fn start(self) -> Works { Works {} }

  fn step(self, edit works: Works, action: Action) {
    if works.turns == 1 { works.shown += 1 }
    works.turns = if action == :pay { 20 } else { max(works.turns - 1, 0) }
  }

  fn save(self, edit works: Works) -> Works { Works { ..works, turns: 0 } }
  fn restore(self, saved: Works) -> Works { saved }
  fn observe(self, works: Works) -> Int { works.shown }
}

test "a stretch is followed back past an input that covers up its damage" {
  script = [Action.wait, :pay, :wait, :pay] + List.filled(22, Action.wait)
  report = savecheck.check(Cheque {}, [script])
  expect ends(report) == [(2, 23)]
}
