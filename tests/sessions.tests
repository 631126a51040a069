// Flaws that only show when a run is resumed, played on, and resumed again.
import savecheck { Computation, Trial }
import ./support/outlines { ends }

type Key = type_letter | nothing | count

// It saves its text only if that has changed, and a restored one no longer notices changes.
data Editor {}
data Document { letters: Int = 0, on_disk: Int = 0, is_watched: Bool = true, shown: Int = 0 }

Editor is Computation {
  fn start(self) -> Document { Document {} }

  fn step(self, edit document: Document, key: Key) {
    match key {
      :type_letter => document.letters += 1
      :nothing => {}
      :count => document.shown = document.letters
    }
  }

  fn save(self, edit document: Document) -> (Int, Int) {
    if document.is_watched { document.on_disk = document.letters }
    (document.on_disk, document.shown)
  }

  fn restore(self, saved: (Int, Int)) -> Document {
    Document { letters: saved.0, on_disk: saved.0, is_watched: false, shown: saved.1 }
  }

  fn observe(self, document: Document) -> Int { document.shown }
}

test "a second session's work is lost, though the script never shows it" {
  report = savecheck.check(Editor {}, [[:count, :type_letter, :nothing]])
  expect ends(report) == [(2, 3)]
  expect report.stretches()[0].saving == :resume_after([0])
  expect report.stretches()[0].opened_by == :type_letter

  by_hand = Trial<Key>.new([:count, :type_letter], [:count], :resume_after([0]))
  expect savecheck.replay(Editor {}, by_hand) == report.failures()[0].difference
}

// Each restore spills a unit of fuel, which matters only once the reserve has gone.
data Tank { reserve: Int }

Tank is Computation {
  fn start(self) -> Int { @reserve }
  fn step(self, edit fuel: Int, added: Int) { fuel += added }
  fn save(self, edit fuel: Int) -> Int { fuel }
  fn restore(self, saved: Int) -> Int { saved - 1 }
  fn observe(self, fuel: Int) -> Bool { fuel > 0 }
}

test "damage that builds up is found, with only the resumes that it takes" {
  tank = Tank { reserve: 6 }
  report = savecheck.check(tank, [List.filled(12, 0)])
  expect report.stretches().map(each => each.saving) == [:resume_after([0, 1, 2, 3, 4])]
  expect report.failures().all(each => savecheck.replay(tank, each.trial) == each.difference)
}

test "a loss that never builds up far enough to show isn't reported" {
  expect savecheck.check(Tank { reserve: 14 }, [List.filled(12, 0)]) is :safe
}

// A save spills a unit of fuel, but only once the engine has had time to warm up since its restore.
data Engine { warm_up: Int }
data Running { fuel: Int, steps: Int = 0 }

Engine is Computation {
  fn start(self) -> Running { Running { fuel: 3 } }
  fn step(self, edit running: Running, _input: Int) { running.steps += 1 }

  fn save(self, edit running: Running) -> Int {
    if running.steps >= @warm_up { running.fuel - 1 } else { running.fuel }
  }

  fn restore(self, fuel: Int) -> Running { Running { fuel } }
  fn observe(self, running: Running) -> Bool { running.fuel > 0 }
}

test "damage that only builds up over long sessions is found" {
  warm_up = each(2, 4, 8)
  engine = Engine { warm_up }
  report = savecheck.check(engine, [List.filled(3 * warm_up + 1, 0)])
  expect report.stretches() is [stretch]
    and stretch.saving.earlier_points() == [Size(warm_up), Size(2 * warm_up)]
    and (stretch.first, stretch.last) == (3 * warm_up, 3 * warm_up + 1)

  expect report.failures().all(each => savecheck.replay(engine, each.trial) == each.difference)
}
