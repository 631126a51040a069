// No save is made where a state doesn't allow it, and the rest of the script is still checked.
import runtime
import savecheck { Computation, Difference, Options, Report, Saving, Trial }
import sim
import tasks
import ./support/outlines { ends, ways_and_ends }
import ./support/quest { Deed, Hero, Mistake, Quest }

// The quest, with a rule for where it may be saved.
type Rule = outside_fights | with_key
data Game { quest: Quest, rule: Rule = :outside_fights }

Game is Computation {
  fn start(self) -> Hero { @quest.start() }
  fn step(self, edit hero: Hero, deed: Deed) { @quest.step(edit hero, deed) }
  fn save(self, edit hero: Hero) -> Hero { @quest.save(edit hero) }
  fn restore(self, saved: Hero) -> Hero { @quest.restore(saved) }
  fn observe(self, hero: Hero) -> Int { @quest.observe(hero) }
  fn duplicate(self, hero: Hero) -> Hero? { @quest.duplicate(hero) }

  fn allows_saving(self, hero: Hero) -> Bool {
    if @rule == :with_key { hero.has_key } else { not hero.is_fighting }
  }
}

fn game_with(mistakes: List<Mistake>) -> Game { Game { quest: Quest { mistakes } } }

test "a save that refuses in a fight is safe, if the game says that it's not allowed there" {
  quest = Quest { mistakes: [:fails_in_fight], can_duplicate: each(false, true) }
  scripts: List<List<Deed>> = [[:walk, :fight, :walk, :flee, :walk]]
  report = savecheck.check(Game { quest }, scripts)
  expect report is :safe and "{report}" == "No lost state was found."
  expect ends(savecheck.check(quest, scripts)) == [(2, 3)]
}

test "a save that would panic in a fight is never called there" {
  game = game_with([:panics_in_fight])
  scripts: List<List<Deed>> = [[:fight, :attack, :flee, :fight]]
  expect savecheck.check(game, scripts) is :safe

  diagnosis = savecheck.diagnose(game, scripts)
  expect diagnosis.report is :safe and diagnosis.causes.is_empty()
}

test "points after a fight keep their numbers" {
  script: List<Deed> = [:fight, :flee, :walk, :poison, :walk, :walk, :walk]
  game = game_with([:forgets_timer])
  expect savecheck.check(game, [script]).stretches() is [stretch]
    and (stretch.first, stretch.last) == (4, 6)
    and stretch.opened_by == :poison
    and stretch.closed_by == :walk

  expect savecheck.diagnose(game, [script]).causes is [cause]
    and cause.places == [savecheck.Place { script: 0, first: 4, last: 6 }]
    and cause.trial.lead_in() == [:poison]
}

test "a save needn't keep what only lasts for a fight" {
  script: List<Deed> = [:fight, :poison, :walk, :walk, :walk, :flee]
  expect savecheck.check(game_with([:forgets_timer]), [script]) is :safe
}

test "a fight ends a stretch, and what a run shows in it counts" {
  script: List<Deed> = [:shield, :fight, :attack, :flee, :unshield]
  expect savecheck.check(game_with([:forgets_shield]), [script]).stretches() is [before, after]
    and (before.first, before.last, before.closed_by) == (1, 1, some(:fight))
    and before.failures[0].trial.continuation() == [:fight, :attack]
    and (after.first, after.last, after.opened_by) == (4, 4, some(:flee))
}

fn ends_in_words(report: Report<Deed, Int>) -> List<Text> {
  "{report}".lines().filter(line => line.starts_with("  Open")).map(line => "{line.trim()}")
}

test "a fight isn't blamed for the damage on either side of it" {
  game = game_with([:forgets_shield])
  script: List<Deed> = [:walk, :shield, :walk, :fight, :attack, :flee, :walk, :unshield]
  report = savecheck.check(game, [script])
  expect ends(report) == [(2, 3), (6, 7)]
  expect report.stretches().map(each => (each.forbids_saving_before, each.forbids_saving_after))
    == [(false, true), (true, false)]

  expect ends_in_words(report) == [
    "Opened by shield, and still open when fight forbids saving.",
    "Open when flee allows saving, and closed by unshield.",
  ]

  anywhere = savecheck.check(game.quest, [script])
  expect ends(anywhere) == [(2, 7)]
  expect ends_in_words(anywhere) == ["Opened by shield, and closed by unshield."]
}

test "a save that fails where it's allowed is still a failure" {
  report = savecheck.check(game_with([:no_room_for_shield]), [[:fight, :flee, :shield, :unshield]])
  expect ends(report) == [(3, 3)]
  expect report.failures()[0].difference
    == Difference<Int> { hidden_for: 0, expected: :observed(100), actual: :save_failed("no room") }
}

test "what shows the damage on one side of a fight is tried on the other" {
  game = game_with([:forgets_timer, :forgets_shield])
  options = Options { breadth: 0 }
  found_after = savecheck.check(game, [[:poison, :fight, :flee]], [[:walk]], options)
  expect ends(found_after) == [(1, 1), (3, 3)]

  found_before = savecheck.check(game, [[:shield, :fight, :attack, :flee]], [], options)
  expect ends(found_before) == [(1, 1), (4, 4)]
}

test "a cut moves a save back across a fight, and never into one" {
  game = game_with([:forgets_timer, :panics_in_fight])
  script: List<Deed> = each([:poison, :fight, :flee], [:poison, :fight, :flee, :walk])
  expect savecheck.diagnose(game, [script]).causes is [cause]
    and cause.places.map(place => (place.first, place.last)) == [(1, 1), (3, 3)]
    and cause.trial.lead_in() == [:poison]
    and cause.difference == lost_timer
    and (script.size == 3 or cause.trial.continuation() == [:fight, :flee, :walk])
}

fn expect_no_point_allows_saving() {
  expect runtime.last_stop() is some(stop) and stop.message.contains("no point allows saving")
}

test "some point of some script has to allow saving" {
  sim.allow_panics(2)
  game = Game { quest: Quest { mistakes: [] }, rule: :with_key }
  expect tasks.isolated(() => savecheck.check(game, [[:walk], [:attack]])) fails _
  expect_no_point_allows_saving()
  expect tasks.isolated(() => savecheck.diagnose(game, [[:walk], [:attack]])) fails _
  expect_no_point_allows_saving()

  expect savecheck.check(game, [[:walk], [:key]]) is :safe
  expect savecheck.check(game, [[:key], [:walk]]) is :safe
}

const lost_timer = Difference<Int> {
  hidden_for: 3,
  expected: :observed(90),
  actual: :observed(100),
}

test "a replay passes through a fight, and compares what it shows" {
  trial = Trial<Deed>.new([:poison], [:fight, :walk, :walk])
  expect savecheck.replay(game_with([:forgets_timer]), trial) == lost_timer
}

test "a replay makes no save in a fight, whatever the way of saving" {
  saving: Saving = each(
    :resume,
    :save_and_continue,
    :resume_repeatedly(2),
    :save_repeatedly(2),
    :resume_after([2]),
    :resume_after_saves([2]),
  )

  trial = Trial<Deed>.new([:poison, :fight], [:walk, :walk], saving)
  expect savecheck.replay(game_with([:forgets_timer, :panics_in_fight]), trial) is none
}

test "a replay that skips one of its resumes still makes the other" {
  game = game_with([:forgets_timer, :panics_in_fight])
  skips_first = Trial<Deed>.new([:fight, :flee, :poison], [:walk, :walk, :walk], :resume_after([1]))
  expect savecheck.replay(game, skips_first) == lost_timer

  skips_last = Trial<Deed>.new([:poison, :fight], [:walk, :walk], :resume_after([1]))
  expect savecheck.replay(game, skips_last) == Difference { ..lost_timer, hidden_for: 2 }
}

// After a save, or else after a restore, it can't be saved for a few inputs. It counts its
// restores.
data Cooldown { follows_save: Bool, shows_restores: Bool = false }
data Slot { wait: Int = 0, restores: Int = 0 }

Cooldown is Computation {
  fn start(self) -> Slot { Slot {} }
  fn step(self, edit slot: Slot, _input: Int) { slot.wait = max(slot.wait - 1, 0) }
  fn allows_saving(self, slot: Slot) -> Bool { slot.wait == 0 }

  fn save(self, edit slot: Slot) -> Int {
    if slot.wait > 0 { panic("saved too soon") }
    if @follows_save { slot.wait = 2 }
    slot.restores
  }

  fn restore(self, restores: Int) -> Slot {
    Slot { wait: if @follows_save { 0 } else { 2 }, restores: restores + 1 }
  }

  fn observe(self, slot: Slot) -> Int {
    if @shows_restores { slot.restores } else { 0 }
  }
}

test "a run isn't saved where a save or a restore has stopped allowing it, nor faulted for that" {
  expect savecheck.check(Cooldown { follows_save: each(false, true) }, [[0, 0, 0, 0]]) is :safe
}

fn restores_made(follows_save: Bool, saving: Saving) -> savecheck.Outcome<Int>? {
  cooldown = Cooldown { follows_save, shows_restores: true }
  savecheck.replay(cooldown, Trial<Int>.new([], [], saving))?.actual
}

test "each of several saves in a row asks for itself, and takes its restore with it" {
  expect restores_made(follows_save: true, :resume_repeatedly(3)) is some(:observed(3))
  expect restores_made(follows_save: false, :resume_repeatedly(3)) is some(:observed(1))
  expect restores_made(follows_save: true, :save_repeatedly(3)) is none
  expect restores_made(follows_save: false, :save_repeatedly(3)) is some(:observed(1))
}

// A restore at the very start jams it. It then can't be saved, and a look shows that once it has
// been wound.
type Touch = wind | look
data Toy {}
data Spring { is_wound: Bool = false, is_jammed: Bool = false, looks_jammed: Bool = false }

Toy is Computation {
  fn start(self) -> Spring { Spring {} }

  fn step(self, edit spring: Spring, touch: Touch) {
    if touch == :wind {
      spring.is_wound = true
    } else {
      spring.looks_jammed = spring.is_wound and spring.is_jammed
    }
  }

  fn allows_saving(self, spring: Spring) -> Bool { not spring.is_jammed }
  fn save(self, edit spring: Spring) -> Spring { spring }
  fn restore(self, saved: Spring) -> Spring { Spring { ..saved, is_jammed: not saved.is_wound } }
  fn observe(self, spring: Spring) -> Bool { spring.looks_jammed }
}

test "what a resumed run shows still counts, where only it doesn't allow saving" {
  options = Options { breadth: 0 }
  expect savecheck.check(Toy {}, [[:wind]], [], options) is :safe

  diagnosis = savecheck.diagnose(Toy {}, [[:wind]], [[:look]], options)
  expect ways_and_ends(diagnosis.report) == [(:resume_after([0]), 0, 1)]

  expect diagnosis.causes is [cause] and cause.trial == Trial<Touch>.new([], [:wind, :look])
}

// Its save forgets the gem, which only shows if the fourth input is a look.
type Turn = fight | attack | flee | look
data Showcase {}
data Hoard { gems: Int, turns: Int = 0, display: Int = 0, is_fighting: Bool = false }

Showcase is Computation {
  fn start(self) -> Hoard { Hoard { gems: 1 } }

  fn step(self, edit hoard: Hoard, turn: Turn) {
    hoard.turns += 1
    match turn {
      :fight | :flee => hoard.is_fighting = turn == :fight
      :attack => {}
      :look => if hoard.turns == 4 { hoard.display = hoard.gems }
    }
  }

  fn allows_saving(self, hoard: Hoard) -> Bool { not hoard.is_fighting }
  fn save(self, edit hoard: Hoard) -> Hoard { Hoard { ..hoard, gems: 0 } }
  fn restore(self, saved: Hoard) -> Hoard { saved }
  fn observe(self, hoard: Hoard) -> Int { hoard.display }
}

test "a continuation that follows the script through a fight has its rest tried after the fight" {
  fight: List<Turn> = [:fight, :attack, :flee]
  report = savecheck.check(Showcase {}, [fight], [fight + [Turn.look]], Options { breadth: 0 })
  expect ways_and_ends(report) == [(:resume, 0, 0), (:resume, 3, 3)]

  expect report.failures().map(failure => failure.trial.continuation())
    == [[:fight, :attack, :flee, :look], [:look]]

  for failure in report.failures() {
    expect failure.difference.expected == :observed(1) and failure.difference.actual == :observed(0)
  }
}
