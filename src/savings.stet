// The ways to interrupt a run at a save point.

import ./computations { Computation, Problem }
import ./meaning { Run, interrupted, is_plain, resumed, saved }

pub type Repeats = Size where it >= 2

pub type Saving =
  | resume                          // Save, and go on from the restored state.
  | resume_repeatedly(Repeats)      // Do that several times, with no input in between.
  | save_repeatedly(Repeats)        // Save several times, and restore only the last.
  | save_and_continue               // Save, and go on without restoring.
  | resume_after(List<Size>)        // Resume a run that was also resumed at these points, in order.
  | resume_after_saves(List<Size>)  // Resume a run that was saved at these points, and carried on.

Saving is Shown {
  fn text(self) -> Text {
    match self {
      :resume => "save and resume"
      :resume_repeatedly(times) => "save and resume {times} times in a row"
      :save_repeatedly(times) => "save {times} times and resume from the last"
      :save_and_continue => "save and carry on"
      :resume_after(points) => "save and resume at {points} and again"
      :resume_after_saves(points) => "save at {points}, carry on, and save and resume"
    }
  }
}

// The points where the run has already been interrupted.
pub fn Saving.earlier_points(self) -> [Size] {
  if self is :resume_after(points) | :resume_after_saves(points) { points } else { [] }
}

// What was done at each of those.
pub fn earlier_saving(saving: Saving) -> Saving {
  if saving is :resume_after_saves(_) { :save_and_continue } else { :resume }
}

// The same way of saving, with other earlier points. With none left, it's a plain save and resume.
pub fn with_earlier(saving: Saving, points: [Size]) -> Saving {
  match saving {
    :resume_after(_) | :resume_after_saves(_) if points.is_empty() => :resume
    :resume_after(_) => :resume_after(points)
    :resume_after_saves(_) => :resume_after_saves(points)
    else => saving
  }
}

// The first save point that this can apply to.
pub fn Saving.first_point(self) -> Size { @earlier_points().last() else 0 }

pub type Breakdown = in_save(Problem) | in_restore(Problem)

// A state, and what it has just said about saving. A save goes by that answer and doesn't ask
// again, so no second answer can skip it unnoticed.
pub type Asked<C: Computation> { pub readonly state: C.State, pub readonly is_allowed: Bool }

pub spec fn Asked.is_true(self, computation: C) -> Bool {
  meaning.allowed(computation, @state) == some(@is_allowed)
}

pub fn ask<C: Computation>(computation: C, take state: C.State) -> Asked<C> {
  is_allowed = computation.allows_saving(state)
  Asked { state, is_allowed }
}

pub fn Asked.into_state(take self) -> C.State { take @state }

// Returns the state that the run goes on from. A save or a restore may change whether saving is
// allowed, so each later save asks for itself.
pub fn interrupt<C: Computation>(computation: C, take asked: Asked<C>, saving: Saving) -> C.State
    fails Breakdown {
  spec is_ready = is_plain(computation) and (old asked).is_true(computation)
  spec before = some(Run<C>.going((old asked).state))
  spec after = interrupted(computation, before, saving)
  claim if is_ready and succeeds { identical(after, some(:going(result))) }
  claim if is_ready and fails breakdown { identical(after, some(:broken(breakdown))) }

  match saving {
    :resume | :resume_after(_) | :resume_after_saves(_) => {}
    :resume_repeatedly(times) => {
      for next in 1..times {
        invariant if is_ready {
          asked.is_true(computation)
            and identical(resumed(computation, :going(asked.state), times - next + 1), after)
        }

        asked = ask(computation, resume(computation, asked))
      }
    }
    :save_repeatedly(times) => {
      for next in 1..times {
        invariant if is_ready {
          asked.is_true(computation)
            and identical(
              saved(computation, :going(asked.state), times - next),
              saved(computation, before, times - 1),
            )
        }

        asked = ask(computation, save_and_continue(computation, asked))
      }
    }
    :save_and_continue => return save_and_continue(computation, asked)
  }

  resume(computation, asked)
}

fn save_and_continue<C: Computation>(computation: C, take asked: Asked<C>) -> C.State
    fails Breakdown {
  if asked.is_allowed { _ = save(computation, edit asked.state) }
  asked.into_state()
}

fn resume<C: Computation>(computation: C, take asked: Asked<C>) -> C.State fails Breakdown {
  if not asked.is_allowed { return asked.into_state() }
  form = save_and_quit(computation, asked.into_state())
  computation.restore(form) catch problem { fail :in_restore(problem) }
}

// The old state is dropped before the restore, as at a real exit, in case it holds a file or a
// lock.
fn save_and_quit<C: Computation>(computation: C, take state: C.State) -> C.Saved fails Breakdown {
  save(computation, edit state)
}

fn save<C: Computation>(computation: C, edit state: C.State) -> C.Saved fails Breakdown {
  computation.save(edit state) catch problem { fail :in_save(problem) }
}
