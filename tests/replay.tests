// What `replay` gives for a trial that's written by hand.
import savecheck { Difference, Trial }
import ./support/arena { Arena, Flaw, Move }

fn replay(flaw: Flaw, lead_in: [Move], continuation: [Move]) -> Difference<Int>? {
  savecheck.replay(Arena { flaw }, Trial<Move>.new(lead_in, continuation))
}

test "a complete save makes no difference" {
  expect replay(:flawless, [:hit, :charge], [:wait, :hit]) is none
  expect replay(:flawless, [], []) is none
}

test "a replay gives the first observation that differs" {
  expect replay(:forgets_charge, [:charge], [:wait, :hit, :hit])
    == Difference<Int> { hidden_for: 2, expected: :observed(5), actual: :observed(1) }
}

test "damage can show before any input" {
  expect replay(:forgets_score, [:hit], [])
    == Difference<Int> { hidden_for: 0, expected: :observed(1), actual: :observed(0) }
}

test "lost state that the continuation never shows is no difference" {
  expect replay(:forgets_charge, [:charge], [:charge, :hit]) is none
}

test "an input that only the resumed run refuses is a difference" {
  expect replay(:forgets_charge, [:charge], [:relax]) == Difference<Int> {
    hidden_for: 1,
    expected: :observed(0),
    actual: :step_failed("not charged", 0),
  }
}

test "a run goes on past an input that both refuse" {
  expect replay(:flawless, [:relax], [:relax, :hit]) is none
  expect replay(:forgets_charge, [:relax, :charge], [:hit])?.hidden_for == 1
}

test "a save or a restore that fails is a difference" {
  expect replay(:cannot_save_charge, [:charge], [:hit])
    == Difference<Int> { hidden_for: 0, expected: :observed(0), actual: :save_failed("busy") }

  expect replay(:cannot_load_charge, [:charge], [:hit]) == Difference<Int> {
    hidden_for: 0,
    expected: :observed(0),
    actual: :restore_failed("unknown field"),
  }
}

test "a trial stops at an earlier resume that fails" {
  trial = Trial<Move>.new([:charge, :hit], [], :resume_after([1]))
  expect savecheck.replay(Arena { flaw: :cannot_save_charge }, trial)?.actual
    is some(:save_failed("busy"))
}
