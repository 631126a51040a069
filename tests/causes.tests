// Reports that are boiled down to their causes.
import random
import savecheck { Cause, Computation, Difference, Trial }
import ./support/quest { Deed, Quest }
import ./support/outlines { ends }

fn places<Input: Owned + Copy>(cause: Cause<Input, Int>) -> List<(Int, Int, Int)> {
  cause.places.map(place => (place.script, place.first, place.last))
}

fn shows(hidden_for: Size, expected: Int, actual: Int) -> Difference<Int> {
  Difference { hidden_for, expected: :observed(expected), actual: :observed(actual) }
}

const poisonings: List<List<Deed>> = [
  [:walk, :poison, :walk, :walk, :walk, :poison, :cure],
  [:attack, :poison],
]

fn lost_timer() -> Trial<Deed> { Trial.new([:poison], [:walk, :walk, :walk]) }

test "one mistake is one cause, across stretches and scripts" {
  quest = Quest { mistakes: [:forgets_timer] }
  diagnosis = savecheck.diagnose(quest, poisonings)
  expect diagnosis.report == savecheck.check(quest, poisonings)
  expect diagnosis.report.stretches().size == 3
  expect diagnosis.causes is [cause]
    and (cause.trial, cause.difference) == (lost_timer(), shows(3, 90, 100))
    and cause.is_steady
    and cause.failures == diagnosis.report.failures()
    and places(cause) == [(0, 2, 4), (0, 6, 6), (1, 2, 2)]
}

test "a complete save has no causes" {
  diagnosis = savecheck.diagnose(Quest { mistakes: [] }, poisonings)
  expect diagnosis.report is :safe and diagnosis.causes.is_empty()
  expect "{diagnosis}" == "No lost state was found."
}

test "two mistakes in one stretch are two causes" {
  quest = Quest { mistakes: [:forgets_timer, :forgets_shield] }
  diagnosis = savecheck.diagnose(quest, [[:poison, :shield, :cure, :unshield]], [[:attack]])
  expect ends(diagnosis.report) == [(1, 3)]
  expect diagnosis.causes is [shield, timer]
    and places(shield) == [(0, 2, 3)]
    and (shield.trial, shield.difference)
      == (Trial<Deed>.new([:shield], [:attack]), shows(1, 99, 95))
    and places(timer) == [(0, 1, 1)]
    and timer.trial.lead_in() == [:poison]
    and timer.trial.continuation().size == 3
    and timer.difference == shows(3, 90, 100)
}

test "a lead-in keeps all the inputs that it needs, however far apart" {
  quest = Quest { mistakes: [:forgets_timer, :forgets_door] }
  scripts: List<List<Deed>> = [[:poison, :cure], [:walk, :key, :walk, :unlock, :walk, :enter]]
  expect savecheck.diagnose(quest, scripts).causes is [door, timer]
    and places(door) == [(1, 4, 6)]
    and door.trial == Trial<Deed>.new([:key, :unlock], [:enter])
    and door.difference == shows(1, 120, 100)
    and places(timer) == [(0, 1, 1)]
    and timer.trial.lead_in() == [:poison]
}

test "a save that fails needs no continuation" {
  quest = Quest { mistakes: [:no_room_for_shield] }
  expect savecheck.diagnose(quest, [[:walk, :shield, :walk, :unshield, :shield]]).causes is [cause]
    and places(cause) == [(0, 2, 3), (0, 5, 5)]
    and cause.trial == Trial<Deed>.new([:shield], [])
    and cause.difference == Difference<Int> {
      hidden_for: 0,
      expected: :observed(100),
      actual: :save_failed("no room"),
    }
}

test "hundreds of stretches are one cause" {
  round: List<Deed> = [:walk, :poison, :walk, :walk, :walk]
  script = List.filled(200, round).flat_map(each => each)
  diagnosis =
    savecheck.diagnose(Quest { mistakes: [:forgets_timer], can_duplicate: true }, [script])
  expect diagnosis.report.stretches().size == 200
  expect diagnosis.causes is [cause]
    and (cause.trial, cause.difference) == (lost_timer(), shows(3, 90, 100))
    and cause.point_count() == 600
    and places(cause) == List.filled_by(200, at => (0, 5 * at + 2, 5 * at + 4))

  expect "{diagnosis}".lines()[3]
    == "  Seen at: script 0, points 2 to 4; script 0, points 7 to 9; script 0, points 12 to 14; and 197 more."
}

// Its save only writes the coins if they're marked as changed, and earning one doesn't mark them.
type Errand = walk | earn
data LazySaver {}
data Pocket { coins: Int = 0, written: Int = 0, is_marked: Bool = true }

LazySaver is Computation {
  fn start(self) -> Pocket { Pocket {} }

  fn step(self, edit pocket: Pocket, errand: Errand) {
    if errand == :walk { pocket.is_marked = true } else { pocket.coins += 1 }
  }

  fn save(self, edit pocket: Pocket) -> Int {
    if pocket.is_marked { pocket.written = pocket.coins }
    pocket.is_marked = false
    pocket.written
  }

  fn restore(self, coins: Int) -> Pocket { Pocket { coins } }
  fn observe(self, pocket: Pocket) -> Int { pocket.coins }
}

test "an earlier save keeps its place among the inputs that remain" {
  diagnosis = savecheck.diagnose(LazySaver {}, [[:walk, :walk, :earn, :walk]])
  expect diagnosis.report.failures() is [failure]
    and (failure.trial.saving, failure.trial.save_point) == (:resume_after_saves([2]), 3)

  expect diagnosis.causes is [cause]
    and places(cause) == [(0, 3, 3)]
    and cause.trial == Trial.new([:earn], [], :resume_after_saves([0]))
    and cause.difference == shows(0, 1, 0)
}

test "a diagnosis is put into words" {
  expect "{savecheck.diagnose(Quest { mistakes: [:forgets_timer] }, poisonings)}" == """
    Saving is unsafe at 5 points, from 1 cause.

    Cause 1, at 5 points: unsafe to save and resume after [poison].
      Seen at: script 0, points 2 to 4; script 0, point 6; script 1, point 2.
      To reproduce: start with [poison], save and resume at point 1, then continue with [walk, walk, walk].
        uninterrupted: 90
        interrupted:   100
    """

  expect "{savecheck.diagnose(LazySaver {}, [[:walk, :walk, :earn, :walk]])}" == """
    Saving is unsafe at 1 point, from 1 cause.

    Cause 1, at 1 point: unsafe to save at [0], carry on, and save and resume after [earn].
      Seen at: script 0, point 3.
      To reproduce: start with [earn], save at [0], carry on, and save and resume at point 1, then observe.
        uninterrupted: 1
        interrupted:   0
    """
}

test "causes are numbered, and each counts its places after the third" {
  quest = Quest { mistakes: [:forgets_timer, :no_room_for_shield] }
  scripts: List<List<Deed>> = [[:poison], [:shield], [:shield], [:shield], [:shield]]
  expect "{savecheck.diagnose(quest, scripts)}" == """
    Saving is unsafe at 5 points, from 2 causes.

    Cause 1, at 4 points: unsafe to save and resume after [shield].
      Seen at: script 1, point 1; script 2, point 1; script 3, point 1; and 1 more.
      To reproduce: start with [shield], save and resume at point 1, then observe.
        uninterrupted: 100
        interrupted:   the save failed: no room

    Cause 2, at 1 point: unsafe to save and resume after [poison].
      Seen at: script 0, point 1.
      To reproduce: start with [poison], save and resume at point 1, then continue with [shield, shield, poison].
        uninterrupted: 90
        interrupted:   100
    """
}

test "a point that's in two stretches is counted once" {
  var diagnosis = savecheck.diagnose(Quest { mistakes: [:forgets_timer] }, poisonings)
  diagnosis.report = :unsafe(diagnosis.report.stretches() + diagnosis.report.stretches())
  diagnosis.causes = diagnosis.causes + diagnosis.causes
  expect "{diagnosis}".starts_with("Saving is unsafe at 5 points, from 2 causes.")
}

// A save forgets both of two switches, which a look shows. Input 2 is the look.
data Switches {}
data Panel { on: List<Bool> = [false, false], shown: List<Bool> = [] }

Switches is Computation {
  fn start(self) -> Panel { Panel {} }

  fn step(self, edit panel: Panel, input: Int) {
    if input == 2 { panel.shown = panel.on } else { panel.on[input] = true }
  }

  fn save(self, edit panel: Panel) -> List<Bool> { panel.shown }
  fn restore(self, shown: List<Bool>) -> Panel { Panel { shown } }
  fn observe(self, panel: Panel) -> List<Bool> { panel.shown }
}

test "a mistake isn't hidden by an older one that the same input shows" {
  expect savecheck.diagnose(Switches {}, [[0, 1, 2]]).causes.map(cause => cause.trial)
    == [Trial<Int>.new([1], [2]), Trial<Int>.new([0], [2])]
}

test "each of three mistakes in a recording is a cause" {
  var rng = random.new(each(0..3))
  deeds = Deed.all.filter(deed => deed is not :fight | :flee)
  script = List.filled_by(300, _ => deeds[rng.below(deeds.size)])
  quest = Quest { mistakes: [:forgets_timer, :forgets_shield, :forgets_door], can_duplicate: true }
  lead_ins = savecheck.diagnose(quest, [script]).causes.map(cause => "{cause.trial.lead_in()}")
  expect lead_ins.sorted() == ["[key, unlock]", "[poison]", "[shield]"]
}

test "failures whose interrupted runs show the same may still have different causes" {
  quest = Quest { mistakes: [:forgets_timer, :forgets_door] }
  diagnosis = savecheck.diagnose(quest, [[:key, :poison, :unlock, :cure]], [[:enter]])
  expect diagnosis.report.failures().all(failure => failure.difference.actual == :observed(100))
  expect diagnosis.causes is [door, timer]
    and places(door) == [(0, 3, 4)]
    and door.trial == Trial<Deed>.new([:key, :unlock], [:enter])
    and door.difference == shows(1, 120, 100)
    and places(timer) == [(0, 2, 2)]
    and timer.trial.lead_in() == [:poison]
    and timer.trial.continuation().size == 3
    and timer.difference == shows(3, 90, 100)
}

test "a diagnosis writes its thousands with commas" {
  scripts = List.filled(1_004, List.filled(1, Deed.shield))
  quest = Quest { mistakes: [:no_room_for_shield] }
  text = "{savecheck.diagnose(quest, scripts, options: savecheck.Options { breadth: 0 })}"
  expect text.lines()[0] == "Saving is unsafe at 1,004 points, from 1 cause."
  expect text.lines()[3]
    == "  Seen at: script 0, point 1; script 1, point 1; script 2, point 1; and 1,001 more."
}
