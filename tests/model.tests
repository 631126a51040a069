// Compares the package with a slow model, on small machines that are made of tables.
import random
import savecheck { Computation, Options, Outcome, Problem, Saving }

type Bit = Int where 0 <= it < 2
type Script = List<Bit> where it.size <= 10

data Row {
  next: List<Int>,  // For each input.
  refuses: Int,     // An input, or 2 or more for neither.
  shows: Int,
  saves_as: Int,
  left_as: Int,  // What saving turns the running state into.
}

data Machine { rows: List<Row>, can_duplicate: Bool = false }

Machine is Computation {
  fn start(self) -> Int { 0 }

  fn step(self, edit state: Int, input: Int) {
    row = @rows[state]
    state = row.next[input]
    if row.refuses == input { fail Problem("no") }
  }

  fn save(self, edit state: Int) -> Int {
    row = @rows[state]
    state = row.left_as
    row.saves_as
  }

  fn restore(self, saved: Int) -> Int { saved }
  fn observe(self, state: Int) -> Int { @rows[state].shows }
  fn duplicate(self, state: Int) -> Int? {
    if @can_duplicate { state } else { none }
  }
}

fn random_machine(edit rng: random.Rng) -> Machine {
  Machine {
    rows: List.filled_by(4, state => Row {
      next: [rng.below(4), rng.below(4)],
      refuses: rng.below(12),
      shows: rng.below(2),
      saves_as: if rng.chance(0.4) { rng.below(4) } else { state },
      left_as: if rng.chance(0.2) { rng.below(4) } else { state },
    }),
  }
}

fn Machine.interrupted(self, state: Int, saving: Saving) -> Int {
  (discarded, round_trips) = match saving {
    :resume | :resume_after(_) => (0, 1)
    :resume_repeatedly(times) => (0, Int(times))
    :save_repeatedly(times) => (times - 1, 1)
    :save_and_continue => (1, 0)
  }

  var now = state
  for _ in 0..discarded { now = @rows[now].left_as }
  for _ in 0..round_trips { now = @rows[now].saves_as }

  now
}

// All that a run shows: at each point once any interruption is over, and after each input.
fn Machine.history(self, inputs: [Int], interruptions: [(Int, Saving)]) -> List<Outcome<Int>> {
  var state = 0, seen = List<Outcome<Int>>()
  for point in 0..=inputs.size {
    for (at, saving) in interruptions {
      if at == point { state = @interrupted(state, saving) }
    }

    seen.push(:observed(@rows[state].shows))
    input = inputs.get(point) else break
    is_refused = @rows[state].refuses == input
    state = @rows[state].next[input]
    shown = @rows[state].shows
    seen.push(if is_refused { :step_failed("no", shown) } else { :observed(shown) })
  }

  seen
}

// This is exact: of four states, any two that ever behave differently do so within three inputs.
fn Machine.is_unsafe(self, script: [Int], point: Int, saving: Saving) -> Bool {
  0 <= point <= script.size and List.filled_by(8, n => [n / 4, n / 2 % 2, n % 2]).any(future => {
    inputs = script[..point] + future
    @history(inputs, [(point, saving)]) != @history(inputs, [])
  })
}

fn compare_with_model(machine: Machine, script: List<Int>) {
  options = Options { breadth: 8, depth: 4, confirmations: 1 }
  report = savecheck.check(machine, [script], [[0], [1]], options)
  faster = Machine { ..machine, can_duplicate: true }
  expect savecheck.check(faster, [script], [[0], [1]], options) == report
  expect report is :safe | :unsafe(_)

  // No unsafe point is missed.
  savings: List<Saving> = [:resume, :save_and_continue, :resume_repeatedly(3), :save_repeatedly(3)]
  for point in 0..=script.size {
    around = report.stretches().filter(stretch => stretch.first <= point <= stretch.last)
    expect around.count(each => each.saving == :resume)
      == if machine.is_unsafe(script, point, :resume) { 1 } else { 0 }
    if savings.any(saving => machine.is_unsafe(script, point, saving)) {
      expect not around.is_empty()
    }
  }

  for stretch in report.stretches() {
    expect stretch.opened_by == script[..stretch.first].last()
    expect stretch.closed_by == script[stretch.last..].first()
    if stretch.saving is not :resume_after(_) {
      expect not machine.is_unsafe(script, stretch.first - 1, stretch.saving)
      expect not machine.is_unsafe(script, stretch.last + 1, stretch.saving)
    }

    for offset, failure in stretch.failures {
      expect failure.trial.lead_in() == script[..stretch.first + offset]
      expect failure.trial.saving == stretch.saving and failure.is_steady
      expect savecheck.replay(machine, failure.trial) == failure.difference
      expect_first_difference(machine, failure)
    }
  }
}

fn expect_first_difference(machine: Machine, failure: savecheck.Failure<Int, Int>) {
  trial = failure.trial
  earlier = if trial.saving is :resume_after(points) { points } else { [] }
  interruptions =
    earlier.map(point => (Int(point), Saving.resume)) + [(Int(trial.save_point), trial.saving)]
  inputs = trial.lead_in() + trial.continuation()
  expected = machine.history(inputs, [])
  actual = machine.history(inputs, interruptions)

  // It's in the result of the last input, or with no continuation, just after the interruption.
  at = if trial.continuation().is_empty() { expected.size - 1 } else { expected.size - 2 }
  expect expected[..at] == actual[..at] and expected[at] != actual[at]
  expect failure.difference.expected == expected[at] and failure.difference.actual == actual[at]
  expect failure.difference.hidden_for == trial.continuation().size
}

test "reports agree with a slow model" (seed: Int, script: Script) {
  var rng = random.new(seed)
  for _ in 0..10 {
    compare_with_model(random_machine(edit rng), script.map(bit => Int(bit)))
  }
}
