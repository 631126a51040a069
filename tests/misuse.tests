// A caller's mistake has to panic, or it would pass for a save that's safe.
import savecheck { Trial }
import sim
import tasks
import ./support/arena { Arena, Move }

test "a check needs a script" {
  sim.allow_panics(1)
  expect tasks.isolated(() => savecheck.check(Arena { flaw: :forgets_score }, [])) fails _
}

test "a diagnosis needs a script" {
  sim.allow_panics(1)
  expect tasks.isolated(() => savecheck.diagnose(Arena { flaw: :forgets_score }, [])) fails _
}

test "a trial's earlier resumes have to be in order, and in its lead-in" {
  sim.allow_panics(1)
  points: List<Size> = each([2, 1], [1, 3])
  expect tasks.isolated(() => Trial<Move>.new([:hit, :hit], [], :resume_after(points))) fails _
}
