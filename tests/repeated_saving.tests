// Flaws that one save and one restore don't show.
import savecheck { Computation, Options, Problem, Saving, Trial }
import ./support/outlines { ways_and_ends }

type Flaw = flawless | wears_out | flushes_once | disturbs_run

// A running total. `unsaved` is the part of it that has been added since the last save.
data Job { flaw: Flaw }
data Progress { total: Int = 0, unsaved: Int = 0, restores: Int = 0 }

Job is Computation {
  fn start(self) -> Progress { Progress {} }

  fn step(self, edit progress: Progress, amount: Int) {
    progress.total += amount
    progress.unsaved += amount
  }

  fn save(self, edit progress: Progress) -> Progress {
    total = if @flaw == :flushes_once { progress.unsaved } else { progress.total }
    progress.unsaved = 0
    if @flaw == :disturbs_run { progress.total = 0 }
    Progress { ..progress, total }
  }

  fn restore(self, saved: Progress) -> Progress {
    total = if @flaw == :wears_out and saved.restores >= 2 { 0 } else { saved.total }
    Progress { total, unsaved: total, restores: saved.restores + 1 }
  }

  fn observe(self, progress: Progress) -> Int { progress.total }
}

// The total is nonzero at points 2 and 3.
const script: List<Int> = [0, 5, 1, -6]

fn unsafe_savings(flaw: Flaw, options: Options = Options {}) -> List<(Saving, Int, Int)> {
  report = savecheck.check(Job { flaw }, [script], options: options)
  ways_and_ends(report)
}

test "a save that changes with each generation is safe, if nothing shows it" {
  expect savecheck.check(Job { flaw: :flawless }, [script]) is :safe
}

test "state is lost on the third round trip" {
  expect unsafe_savings(:wears_out) == [(:resume_repeatedly(3), 2, 3)]
  expect unsafe_savings(:wears_out, Options { repeats: 2 }) == [(:resume_after([0, 1]), 2, 3)]
}

test "a second save leaves out what the first one flushed" {
  expect unsafe_savings(:flushes_once) == [(:save_repeatedly(3), 2, 3)]
}

test "saving damages the run that goes on" {
  expect unsafe_savings(:disturbs_run) == [(:save_and_continue, 2, 3)]
}

test "each kind of failure can be written out by hand and replayed" {
  job = Job { flaw: each(Flaw.wears_out, :flushes_once, :disturbs_run) }
  for failure in savecheck.check(job, [script]).failures() {
    trial = Trial.new(failure.trial.lead_in(), failure.trial.continuation(), failure.trial.saving)
    expect savecheck.replay(job, trial) == failure.difference
  }
}

// Its saves fail once it has made too many. A restore starts the count again, or carries it on.
data Flash { good_saves: Int, restore_resets: Bool }

Flash is Computation {
  fn start(self) -> Int { 0 }
  fn step(self, edit _saves: Int, _input: Int) {}

  fn save(self, edit saves: Int) -> Int {
    if saves == @good_saves { fail Problem("worn out") }
    saves += 1
    saves
  }

  fn restore(self, saves: Int) -> Int {
    if @restore_resets { 0 } else { saves }
  }

  fn observe(self, _saves: Int) -> Int { 0 }
}

test "a run is saved or resumed in a row exactly as often as the options say" {
  options = Options { repeats: each(2, 3, 7) }
  restore_resets = each(false, true)
  enough = Flash { good_saves: options.repeats, restore_resets }
  expect savecheck.check(enough, [[]], options: options) is :safe

  one_short = Flash { good_saves: options.repeats - 1, restore_resets }
  saving: Saving = if restore_resets {
    :save_repeatedly(options.repeats)
  } else {
    :resume_repeatedly(options.repeats)
  }

  report = savecheck.check(one_short, [[]], options: options)
  expect report.stretches().map(stretch => stretch.saving) == [saving]
}
