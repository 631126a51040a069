// A failure or a cause is only steady if its replays all show the same.
import random
import savecheck { Computation, Diagnosis, Options, Trial }
import ./support/glitches { Action, Gauge, Glitches, Plan, scripts_only }

// Losses that show in all but one of so many runs, and so may pass for steady.
port Fortune {
  // Whether a run that was resumed after the lead-in shows a loss after the continuation.
  shows(lead_in: [Int], continuation: [Int]) -> Bool
}

// It fails to show once in each `period` runs. With none, it always shows.
data Loss { lead_in: List<Int>, continuation: List<Int> = [], period: Int? = none, runs: Int = 0 }

shared type Losses { all: List<Loss> }

Losses is Fortune {
  fn shows(edit self, lead_in: [Int], continuation: [Int]) -> Bool {
    for edit loss in @all {
      if loss.lead_in != lead_in or loss.continuation != continuation { continue }
      loss.runs += 1
      return loss.period.map(period => loss.runs % period) != 0
    }

    false
  }
}

data Diary {}
data Pages { inputs: List<Int> = [], resumed_at: Int? = none }

Diary is Computation {
  fn start(self) -> Pages { Pages {} }
  fn step(self, edit pages: Pages, input: Int) { pages.inputs.push(input) }
  fn save(self, edit pages: Pages) -> List<Int> { pages.inputs }
  fn restore(self, inputs: List<Int>) -> Pages { Pages { inputs, resumed_at: inputs.size } }

  fn observe(self, pages: Pages) -> Bool {
    pages.resumed_at is some(at) and Fortune.shows(pages.inputs[..at], pages.inputs[at..])
  }
}

fn diagnose(scripts: [List<Int>], losses: List<Loss>) -> Diagnosis<Int, Bool> {
  with Fortune = Losses { all: losses } {
    savecheck.diagnose(Diary {}, scripts, options: Options { breadth: 0 })
  }
}

fn random_inputs(edit rng: random.Rng, most: Int) -> List<Int> {
  List.filled_by(rng.below(most + 1), _ => rng.below(2))
}

test "once a script's replays vary, its steady failures and causes always replay" (seed: Int) {
  var rng = random.new(seed)
  scripts = List.filled_by(2, _ => random_inputs(edit rng, 5))
  options = Options { breadth: 0, confirmations: 1 + rng.below(2) }
  longest = 16 * options.confirmations
  all = List.filled_by(20, _ => Loss {
    lead_in: random_inputs(edit rng, 3),
    continuation: random_inputs(edit rng, 2),
    period: if rng.chance(0.4) { none } else { [2, 2 + rng.below(longest - 1)][rng.below(2)] },
  })

  with Fortune = Losses { all } {
    diagnosis = savecheck.diagnose(Diary {}, scripts, options: options)
    stretches = diagnosis.report.stretches()
    for varied in stretches.filter(each => each.failures.any(failure => not failure.is_steady)) {
      own = stretches.filter(each => each.script == varied.script).flat_map(each => each.failures)
      for _ in 0..longest {
        for failure in own.filter(each => each.is_steady) {
          expect savecheck.replay(Diary {}, failure.trial) == failure.difference
        }
      }

      for cause in diagnosis.causes {
        if not cause.is_steady or not cause.places.any(at => at.script == varied.script) {
          continue
        }

        for _ in 0..longest {
          expect savecheck.replay(Diary {}, cause.trial) == cause.difference
        }
      }
    }
  }
}

test "a failure that was found before its script varied takes 128 replays, and another's doesn't" {
  losses = [
    Loss { lead_in: [0] },
    Loss { lead_in: [0, 0, 0], period: 128 },
    Loss { lead_in: [0, 0, 0, 0, 0], period: 2 },
    Loss { lead_in: [1], period: 128 },
  ]

  diagnosis = diagnose([[0, 0, 0, 0, 0], [1]], losses)
  expect diagnosis.report.failures().map(failure => failure.is_steady) == [true, false, false, true]
  expect diagnosis.causes.map(cause => cause.is_steady) == [true, true, false, false]
}

test "in a script that varies, a cut takes 128 replays to be kept" {
  losses = [
    Loss { lead_in: [0, 1] },
    Loss { lead_in: [1], period: 128 },
    Loss { lead_in: [0, 1, 2, 2], period: 2 },
  ]

  expect diagnose([[0, 1, 2, 2]], losses).causes is [steady, _]
    and steady.is_steady
    and steady.trial == Trial<Int>.new([0, 1], [])
}

test "a cause that a varying script shares takes 128 replays, though its trial is another script's" {
  losses = [
    Loss { lead_in: [0], continuation: [1, 1] },
    Loss { lead_in: [0, 1, 1, 2], period: 2 },
    Loss { lead_in: [0], continuation: [3], period: 128 },
  ]

  expect diagnose([[0, 1, 1, 2], [0, 3]], losses).causes is [steady, _, other]
    and steady.is_steady
    and steady.trial == Trial<Int>.new([0], [1, 1])
    and not other.is_steady
}

test "a script whose replays are first seen to vary in its cuts takes 128 replays for each failure" {
  losses = [
    Loss { lead_in: [0], period: 128 },
    Loss { lead_in: [0, 1, 2] },
    Loss { lead_in: [1, 2], period: 3 },
  ]

  diagnosis = diagnose([[0, 1, 2]], losses)
  expect diagnosis.report.failures().map(failure => failure.is_steady) == [false, true]
  expect diagnosis.causes.map(cause => cause.is_steady) == [true, false]
}

// It shows the mean of its inputs, and a restore forgets them all.
data Mean {}

Mean is Computation {
  fn start(self) -> List<F64> { [1.0] }
  fn step(self, edit values: List<F64>, value: F64) { values.push(value) }
  fn save(self, edit _values: List<F64>) -> Int { 0 }
  fn restore(self, _saved: Int) -> List<F64> { [] }
  fn observe(self, values: List<F64>) -> F64 { values.sum() / F64(values.size) }
  fn duplicate(self, values: List<F64>) -> List<F64>? { values }
}

test "a loss that always shows as a NaN is steady" {
  failures = savecheck.check(Mean {}, [[2.0]]).failures()
  expect failures.map(failure => failure.is_steady) == [true, true]
}

// A restore makes it ring from the next input on, or a bad one from the second.
data Alarm {}

Alarm is Computation {
  fn start(self) -> Int? { none }
  fn step(self, edit rings_in: Int?, _action: Action) { rings_in = rings_in.map(left => left - 1) }
  fn save(self, edit _rings_in: Int?) -> Int { 0 }

  fn restore(self, _saved: Int) -> Int? {
    if Glitches.on_restore() { 2 } else { 1 }
  }

  fn observe(self, rings_in: Int?) -> Bool { rings_in is some(left) and left <= 0 }
}

test "a failure isn't steady if its replays show the same thing at another time" {
  scripts: List<List<Action>> = [[:wait, :wait]]
  var steady = Plan {}, late_ones = 0
  with Glitches = edit steady { _ = savecheck.check(Alarm {}, scripts) }

  for restore in 1..=steady.restores {
    with Glitches = Plan { bad_restores: [restore] } {
      for failure in savecheck.check(Alarm {}, scripts).failures() {
        if failure.difference.hidden_for == 2 { late_ones += 1 }
        if failure.is_steady {
          expect failure.difference.hidden_for == 1
          expect savecheck.replay(Alarm {}, failure.trial) == failure.difference
        }
      }
    }
  }

  expect late_ones > 0
}

test "a stretch with one failure that isn't steady is a cause by itself, after the steady ones" {
  // The second restore is the first replay of script 0's first failure.
  with Glitches = Plan { bad_restores: [1] + List.filled_by(2_000, at => at + 3) } {
    diagnosis = savecheck.diagnose(Gauge {}, [[:wait, :look], [:look]], options: scripts_only)
    expect diagnosis.report.stretches() is [varied, _]
      and varied.failures.map(failure => failure.is_steady) == [false, true, true]
      and diagnosis.causes is [steady, whole]
      and steady.point_count() == 2
      and not whole.is_steady
      and (whole.trial, whole.failures) == (varied.failures[1].trial, varied.failures)
  }
}
