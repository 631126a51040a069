import savecheck { Computation, Disagreement, Trial }

// Something outside the state that a step depends on.
port Noise {
  next() -> Int
  note_save()
}

// Gives 1 for the calls from `from` up to `until`, and otherwise 0.
shared type Burst { from: Int, until: Int, count: Int = 0, count_at_first_save: Int? = none }

Burst is Noise {
  fn next(edit self) -> Int {
    @count += 1
    if @from < @count <= @until { 1 } else { 0 }
  }

  fn note_save(edit self) { @count_at_first_save = @count_at_first_save else @count }
}

data NoisyTotal { loses_total: Bool = false }

NoisyTotal is Computation {
  fn start(self) -> Int { 0 }
  fn step(self, edit total: Int, amount: Int) { total += amount + Noise.next() }

  fn save(self, edit total: Int) -> Int {
    Noise.note_save()
    if @loses_total { 0 } else { total }
  }

  fn restore(self, saved: Int) -> Int { saved }
  fn observe(self, total: Int) -> Int { total }
}

test "uninterrupted runs that disagree are reported, and no save point is blamed" {
  with Noise = Burst { from: 4, until: 5 } {
    report = savecheck.check(NoisyTotal { loses_total: each(false, true) }, [[10, 20, 30]])
    expect report == :nondeterministic(Disagreement {
      inputs: [10, 20],
      first: :observed(30),
      second: :observed(31),
    })

    expect report.stretches().is_empty() and report.failures().is_empty()
  }
}

test "a change that comes after the first runs have agreed is still not blamed on saving" {
  with Noise = Burst { from: each(1..12), until: Int.max_value() } {
    expect savecheck.check(NoisyTotal { loses_total: each(false, true) }, [[10, 20], [30]])
      is :nondeterministic(_)
  }
}

test "a single glitch is never blamed on saving, whichever run it falls in" {
  from = each(0..60)
  with Noise = Burst { from, until: from + 1 } {
    expect savecheck.check(NoisyTotal {}, [[10, 20, 30]]) is not :unsafe(_)
  }
}

test "a difference that doesn't repeat is inconclusive" {
  var quiet = Burst { from: 0, until: 0 }
  with Noise = edit quiet { _ = savecheck.check(NoisyTotal {}, [[10, 20, 30]]) }

  from = quiet.count_at_first_save else panic("a check saves")
  with Noise = Burst { from, until: from + 1 } {
    expect savecheck.check(NoisyTotal {}, [[10, 20, 30]]) is :inconclusive(trial, difference)
      and trial.save_point == 0
      and difference.actual == :observed(11)
  }
}

// Its starting state is noisy, and its steps aren't.
data NoisyStart {}

NoisyStart is Computation {
  fn start(self) -> Int { Noise.next() }
  fn step(self, edit total: Int, amount: Int) { total += amount }
  fn save(self, edit total: Int) -> Int { total }
  fn restore(self, saved: Int) -> Int { saved }
  fn observe(self, total: Int) -> Int { total }
}

test "the uninterrupted run of an alternative is compared with the script's" {
  // Two runs make the baseline, and the fifth is one of those that then take each alternative.
  with Noise = Burst { from: 4, until: 5 } {
    expect "{savecheck.check(NoisyStart {}, [[1]])}" == """
      Two uninterrupted runs disagree at the start, so no save point is blamed.
        first:  0
        second: 1
      """
  }
}

test "a replay doesn't blame saving if its uninterrupted runs disagree"
    with Noise = Burst { from: 0, until: 1 } {
  expect savecheck.replay(NoisyTotal {}, Trial<Int>.new([10], [20])) fails Disagreement { .. }
}

// It's only random when an input is repeated, which the script never does.
data Stutter {}

Stutter is Computation {
  fn start(self) -> Int { 0 }

  fn step(self, edit last: Int, input: Int) {
    last = if input == last { Random.below(1000) } else { input }
  }

  fn save(self, edit last: Int) -> Int { last }
  fn restore(self, saved: Int) -> Int { saved }
  fn observe(self, last: Int) -> Int { last }
}

test "runs that disagree only on an alternative continuation blame no save point" {
  expect savecheck.check(Stutter {}, [[1, 2]]) is :nondeterministic(found)
    and found.inputs == [1, 1]
}

// Its seed is left out of the save, and a restore picks a new one.
data Reseeded {}
data Dice { seed: Int, roll: Int }

Reseeded is Computation {
  fn start(self) -> Dice { Dice { seed: 1, roll: 0 } }

  fn step(self, edit dice: Dice, sides: Int) {
    dice.seed = dice.seed * 48_271 % 2_147_483_647
    dice.roll = dice.seed % sides
  }

  fn save(self, edit dice: Dice) -> Int { dice.roll }
  fn restore(self, roll: Int) -> Dice { Dice { seed: 1 + Random.below(1_000_000), roll } }
  fn observe(self, dice: Dice) -> Int { dice.roll }
}

test "a restore that's random is to blame, though its failures aren't steady" {
  report = savecheck.check(Reseeded {}, [[20, 20, 20, 20]])
  expect report.stretches()[0].first == 0 and report.stretches()[0].opened_by is none
  expect report.failures().all(failure => not failure.is_steady)
  expect "{report}".contains("Open from the start") and "{report}".contains("Replays vary")
}

// It shows the mean of its inputs, and a restore forgets them all.
data Mean {}

Mean is Computation {
  fn start(self) -> List<F64> { [1.0] }
  fn step(self, edit values: List<F64>, value: F64) { values.push(value) }
  fn save(self, edit _values: List<F64>) -> Int { 0 }
  fn restore(self, _saved: Int) -> List<F64> { [] }
  fn observe(self, values: List<F64>) -> F64 { values.sum() / F64(values.size) }
  fn duplicate(self, values: List<F64>) -> List<F64>? { values }
}

test "a loss that always shows as a NaN is steady" {
  failures = savecheck.check(Mean {}, [[2.0]]).failures()
  expect failures.map(failure => failure.is_steady) == [true, true]
}
