// Computations that are more than a plain value.
import savecheck { Computation, Options, Problem }
import sim
import tasks
import ./support/outlines { ends }

port Output {
  size() -> Int
  resize(lines: Int)
}

shared type FakeOutput { lines: Int = 0 }

FakeOutput is Output {
  fn size(self) -> Int { @lines }
  fn resize(edit self, lines: Int) { @lines = lines }
}

// It writes its lines out in batches of three. Its state can't be copied, and part is behind a
// port.
data Export { flushes_on_save: Bool }
unique type Writer { buffered: Int }

fn Writer.flush(edit self) {
  Output.resize(Output.size() + @buffered)
  @buffered = 0
}

Export is Computation {
  fn start(self) -> Writer {
    Output.resize(0)
    Writer { buffered: 0 }
  }

  fn step(self, edit writer: Writer, lines: Int) {
    writer.buffered += lines
    if writer.buffered >= 3 { writer.flush() }
  }

  fn save(self, edit writer: Writer) -> Int {
    if @flushes_on_save { writer.flush() }
    Output.size()
  }

  fn restore(self, written: Int) -> Writer {
    Output.resize(written)
    Writer { buffered: 0 }
  }

  fn observe(self, writer: Writer) -> Int { Output.size() + writer.buffered }
}

test "state needn't be copyable, or all in one value" with Output = FakeOutput {} {
  expect savecheck.check(Export { flushes_on_save: true }, [[1, 1, 1, 1]]) is :safe

  report = savecheck.check(Export { flushes_on_save: false }, [[1, 1, 1, 1]])
  expect ends(report) == [(1, 2), (4, 4)]
}

// Its restore doesn't rebuild its table, so the next lookup panics.
data Lookup {}
data Table { values: List<Int>, found: Int }

Lookup is Computation {
  fn start(self) -> Table { Table { values: [7], found: 0 } }

  fn step(self, edit state: Table, index: Int) {
    state = tasks.isolated(() => Table { ..state, found: state.values[index] }) catch e {
      fail Problem(e)
    }
  }

  fn save(self, edit state: Table) -> Int { state.found }
  fn restore(self, found: Int) -> Table { Table { values: [], found } }
  fn observe(self, state: Table) -> Int { state.found }
}

test "an isolated step's panic is reported as a difference" {
  sim.allow_panics(1000)
  report = savecheck.check(Lookup {}, [[0]], options: Options { breadth: 0 })
  expect report.failures()[0].difference.actual is :step_failed(_, 0)
}

// Only one state at a time can hold the lock, from its start or its restore until it's dropped.
port Lock {
  acquire()
  release()
}

shared type FakeLock { holders: Int = 0, most_holders: Int = 0 }

FakeLock is Lock {
  fn acquire(edit self) {
    @holders += 1
    @most_holders = max(@most_holders, @holders)
  }

  fn release(edit self) { @holders -= 1 }
}

data Ledger { forgets_total: Bool }
unique type Open { total: Int } cleanup Lock.release()

fn open(total: Int) -> Open {
  Lock.acquire()
  Open { total }
}

Ledger is Computation {
  fn start(self) -> Open { open(0) }
  fn step(self, edit state: Open, amount: Int) { state.total += amount }

  fn save(self, edit state: Open) -> Int {
    if @forgets_total { 0 } else { state.total }
  }

  fn restore(self, total: Int) -> Open { open(total) }
  fn observe(self, state: Open) -> Bool { state.total > 3 }
}

test "a state is dropped before the next is started or restored" with Lock = FakeLock {} {
  forgets_total = each(false, true)
  expect (savecheck.check(Ledger { forgets_total }, [[1, -1, 1]]) is :unsafe(_)) == forgets_total
  expect Lock.most_holders == 1 and Lock.holders == 0
}

// A restore leaves out its table, which shows, and would make the next step panic.
data Fragile {}

Fragile is Computation {
  fn start(self) -> List<Int> { [7] }
  fn step(self, edit values: List<Int>, index: Int) { values[index] += 1 }
  fn save(self, edit _values: List<Int>) -> Int { 0 }
  fn restore(self, _saved: Int) -> List<Int> { [] }
  fn observe(self, values: List<Int>) -> Int { values.size }
}

test "a state that has shown its damage isn't stepped again" {
  report = savecheck.check(Fragile {}, [[0, 0]])
  expect ends(report) == [(0, 2)]
}
