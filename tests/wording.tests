// The text of a report.
import savecheck { Computation, Difference, Outcome, Report, Saving, Trial }
import ./support/arena { Arena, Flaw, Move }

fn words(flaw: Flaw, script: List<Move>) -> Text { "{savecheck.check(Arena { flaw }, [script])}" }

expect words(:flawless, [:charge, :hit]) == savecheck.all_clear
expect "{Saving.resume_repeatedly(3)}" == "save and resume 3 times in a row"
expect "{Saving.save_repeatedly(2)}" == "save 2 times and resume from the last"
expect "{Saving.save_and_continue}" == "save and carry on"
expect "{Saving.resume_after_saves([2])}" == "save at [2], carry on, and save and resume"
expect "{Outcome<Int>.save_failed("busy")}" == "the save failed: busy"

test "each stretch is described, with its shortest failure" {
  expect words(:forgets_charge, [:charge, :wait, :hit, :charge]) == """
    Saving is unsafe in 2 stretches.

    Script 0, points 1 to 2: unsafe to save and resume.
      Opened by charge, and closed by hit.
      The damage stays hidden for 1 to 2 inputs.
      To reproduce: save and resume at point 2, then continue with [hit].
        uninterrupted: 5
        interrupted:   1

    Script 0, point 4: unsafe to save and resume.
      Opened by charge, and still open at the end.
      The damage stays hidden for 1 input.
      To reproduce: save and resume at point 4, then continue with [hit].
        uninterrupted: 10
        interrupted:   6
    """
}

test "a restore's own message is passed on" {
  expect words(:cannot_load_charge, [:charge]).ends_with("""
      The damage shows at once.
      To reproduce: save and resume at point 1, then observe.
        uninterrupted: 0
        interrupted:   the restore failed: unknown field
    """)
}

data Quotient {}

Quotient is Computation {
  fn start(self) -> F64 { 0.0 }
  fn step(self, edit value: F64, divisor: F64) { value /= divisor }
  fn save(self, edit value: F64) -> F64 { value }
  fn restore(self, saved: F64) -> F64 { saved }
  fn observe(self, value: F64) -> F64 { value }
}

test "a NaN blames no save point, and is explained" {
  expect "{savecheck.check(Quotient {}, [[2.0, 0.0]])}" == """
    Two uninterrupted runs disagree after [2, 0], so no save point is blamed.
      first:  NaN
      second: NaN
    The observation isn't even equal to itself. If it can hold a NaN, observe its bits().
    """
}

test "an inconclusive report says what to try" {
  trial = Trial<Int>.new([7, 8], [9], :resume_after([1]))
  report = Report.inconclusive(trial, Difference<Int> {
    hidden_for: 1,
    expected: :observed(1),
    actual: :step_failed("no", 2),
  })

  expect "{report}" == """
    An interrupted run differed once but never again, so no save point is blamed.
      It began with [7, 8].
      To try it: save and resume at [1] and again at point 2, then continue with [9].
        uninterrupted: 1
        interrupted:   2, after the step failed: no
    """
}

test "a stretch names its script, and warns if even one of its failures varies" {
  report = savecheck.check(Arena { flaw: :forgets_charge }, [[], [:charge, :wait, :hit]])
  var stretch = report.stretches()[0]
  stretch.failures[each(0, 1)].is_steady = false
  text = "{Report<Move, Int>.unsafe([stretch])}"
  expect text.contains("Script 1, points 1 to 2") and text.ends_with("""
      Replays vary, so the save or the restore may depend on chance or the time.
      Chance may have hidden part of this stretch, so its ends may be wrong.
    """)
}
