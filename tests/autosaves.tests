// Flaws that only show when a run is saved, played on, and then resumed from a later save.
import savecheck { Computation }

type Edit = idle | rename | append

// A run's first save writes everything, and later ones bring that up to date.
// - With `misses_appends`, only a rename marks it as out of date.
// - With `short_journal`, it catches up on at most two appends.
// - With `bad_slot`, every second save comes out without its lines.
type Flaw = flawless | misses_appends | short_journal | bad_slot

data Notebook { flaw: Flaw }
data Page { title: Int = 0, lines: Int = 0 }
data Desk { page: Page, written: Page? = none, is_dirty: Bool = false, saves: Int = 0 }

Notebook is Computation {
  fn start(self) -> Desk { Desk { page: Page {} } }

  fn step(self, edit desk: Desk, change: Edit) {
    if change == :append { desk.page.lines += 1 }
    if change == :rename {
      desk.page.title += 1
      desk.is_dirty = true
    }
  }

  fn save(self, edit desk: Desk) -> Page {
    before = desk.written else desk.page
    written = match @flaw {
      :misses_appends if not desk.is_dirty => before
      :short_journal => Page { ..desk.page, lines: min(desk.page.lines, before.lines + 2) }
      :bad_slot if desk.saves % 2 == 1 => Page { ..desk.page, lines: 0 }
      else => desk.page
    }

    desk = Desk { page: desk.page, written, saves: desk.saves + 1 }
    written
  }

  fn restore(self, page: Page) -> Desk { Desk { page } }
  fn observe(self, desk: Desk) -> Page { desk.page }
}

test "a second save misses a change that didn't mark the first as out of date" {
  script: List<Edit> = [:rename, :idle, :append, :idle, :rename, :idle]
  report = savecheck.check(Notebook { flaw: :misses_appends }, [script])
  expect report.stretches() is [stretch]
    and (stretch.first, stretch.last) == (3, 4)
    and stretch.opened_by == :append
    and stretch.closed_by == :rename
}

// The notebook, which can't be saved between an append and the next idle moment.
data Busy { notebook: Notebook }
data Session { desk: Desk, is_busy: Bool = false }

Busy is Computation {
  fn start(self) -> Session { Session { desk: @notebook.start() } }

  fn step(self, edit session: Session, change: Edit) {
    @notebook.step(edit session.desk, change)
    if change != :rename { session.is_busy = change == :append }
  }

  fn allows_saving(self, session: Session) -> Bool { not session.is_busy }
  fn save(self, edit session: Session) -> Page { @notebook.save(edit session.desk) }
  fn restore(self, page: Page) -> Session { Session { desk: @notebook.restore(page) } }
  fn observe(self, session: Session) -> Page { session.desk.page }
}

test "inputs that can't be saved between are tried with a save on either side of them all" {
  busy = Busy { notebook: Notebook { flaw: :misses_appends } }
  report = savecheck.check(busy, [[:rename, :append, :append, :idle, :rename]])
  expect report.stretches() is [stretch]
    and (stretch.saving, stretch.first, stretch.last) == (:resume_after_saves([1]), 4, 4)
}

// Whether saving at any one point, and resuming at that or any later one, changes the page.
fn Notebook.can_lose_work(self, script: [Edit]) -> Bool {
  for earlier in 0..=script.size {
    for later in earlier..=script.size {
      var desk = @start()
      for change in script[..earlier] { @step(edit desk, change) }
      _ = @save(edit desk)
      for change in script[earlier..later] { @step(edit desk, change) }
      restored = @restore(@save(edit desk))
      if restored.page != desk.page { return true }
    }
  }

  false
}

type Script = List<Edit> where it.size <= 12

test "a script is unsafe just when some pair of saves loses work" (flaw: Flaw, script: Script) {
  notebook = Notebook { flaw }
  report = savecheck.check(notebook, [script], options: savecheck.Options { breadth: 0 })
  expect if notebook.can_lose_work(script) { report is :unsafe(_) } else { report is :safe }
  expect report.failures().all(each => savecheck.replay(notebook, each.trial) == each.difference)
}
