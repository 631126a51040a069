import ./runs { Difference }
import ./savings { Saving }

// Finding a precedent makes no run, so this only gives the types.
data Idle {}

Idle is Computation {
  fn start(self) -> Int { 0 }
  fn step(self, edit _state: Int, _input: Int) {}
  fn save(self, edit state: Int) -> Int { state }
  fn restore(self, saved: Int) -> Int { saved }
  fn observe(self, state: Int) -> Int { state }
}

const wait = List.filled(40, 0)

// Whether a trial finds a precedent, if one that was saved at point 2 came down to `smallest`.
fn finds_precedent(
  trial: Trial<Int>,
  allowed_before: Size? = none,
  smallest: Trial<Int> = Trial.new([2], wait),
) -> Bool {
  hidden_for = smallest.continuation().size
  difference = Difference<Int> { hidden_for, expected: :observed(1), actual: :observed(0) }
  var precedents = Precedents<Idle>.new()
  latest = Trial.new([1, 2], [3, 4] + wait, trial.saving)
  precedents.note(Failure { trial: smallest, difference, is_steady: true }, latest)
  at = precedents.find(trial, allowed_before) else return false
  expect precedents.all[at].smallest.trial == smallest
  true
}

test "a trial comes down to one that's left by removing inputs, from the same side of its save" {
  expect finds_precedent(Trial.new([5, 2, 5], [5] + wait))
  expect not finds_precedent(Trial.new([5], [2] + wait))
  expect not finds_precedent(Trial.new([2, 0], wait[1..]))
  expect not finds_precedent(Trial.new([2], wait, :save_and_continue))
}

test "a trial comes down to what the latest failure did, if removing inputs leaves that failure" {
  expect finds_precedent(Trial.new([1, 2, 5], [3, 5, 4] + wait, :save_and_continue))
  expect finds_precedent(Trial.new([1, 2, 5], [3, 4] + wait, :resume_after([1])))
  expect not finds_precedent(Trial.new([5, 1, 2], [3, 4] + wait, :resume_after([1])))
}

test "a trial comes down to what the latest failure did, if the nearest earlier save gives that one" {
  saving = Saving.save_and_continue
  expect finds_precedent(Trial.new([1, 2, 3, 4], wait + [5], saving), allowed_before: 2)
  expect not finds_precedent(Trial.new([1, 2, 3, 4], wait, saving), allowed_before: 3)
  expect not finds_precedent(Trial.new([1, 2, 3, 5], wait, saving), allowed_before: 2)
}

test "only a trial of more than 32 inputs is remembered" {
  expect finds_precedent(Trial.new([2], wait), smallest: Trial.new([2], wait[..32]))
  expect not finds_precedent(Trial.new([2], wait), smallest: Trial.new([2], wait[..31]))
}
