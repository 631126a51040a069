// A difference that doesn't repeat isn't blamed on saving, and doesn't hide one that does.
import random
import savecheck { Computation, Options, Problem, Report, Saving }
import ./support/glitches { Action, Capacitor, Flicker, Gauge, Glitches, Plan, scripts_only }
import ./support/outlines { scripts_and_ends, ways_and_ends }
import ./support/purse { Card, Errand, Purse, Slots }
import ./support/watched {
  Game, Tally, Watcher, expect_both_causes, expect_both_losses, quiet_diagnosis_tally, quiet_tally,
  short_script,
}

test "a difference is replayed exactly as often as the options say" {
  options = Options { ..scripts_only, confirmations: each(1, 2, 3, 11) }

  // The first restore finds the difference, and each replay makes one more.
  with Glitches = Plan { bad_restores: [1, 1 + options.confirmations] } {
    report = savecheck.check(Gauge {}, [[:look]], options: options)
    expect report.failures() is [failure]
      and failure.trial.save_point == 0
      and failure.is_steady == (options.confirmations == 1)
  }

  // The restore after those isn't a replay, so its difference has to repeat for itself.
  with Glitches = Plan { bad_restores: [1, 2 + options.confirmations] } {
    expect savecheck.check(Gauge {}, [[:look]], options: options) is :inconclusive(_, _)
  }
}

expect Options {}.confirmations == 8

test "one bad restore is inconclusive, in whichever part of the search it falls" {
  scripts: List<List<Action>> = [[:wait, :wait, :wait], [:wait]]
  options = Options { breadth: 1, depth: 2 }
  var steady = Plan {}
  with Glitches = edit steady {
    expect savecheck.check(Flicker {}, scripts, options: options) is :safe
  }

  for restore in 1..=steady.restores {
    with Glitches = Plan { bad_restores: [restore] } {
      expect savecheck.check(Flicker {}, scripts, options: options)
          is :inconclusive(trial, difference)
        and difference.actual == :observed(true)
        and trial.continuation().is_empty()
    }
  }
}

test "one bad restore doesn't hide a loss that a script shows" {
  scripts: List<List<Action>> = [[:look], [:wait]]
  var steady = Plan {}
  with Glitches = edit steady {
    _ = savecheck.check(Capacitor {}, scripts, options: scripts_only)
  }

  for restore in 1..=steady.restores {
    with Glitches = Plan { bad_restores: [restore] } {
      report = savecheck.check(Capacitor {}, scripts, options: scripts_only)
      expect scripts_and_ends(report) == [(0, 0, 0)]
      expect report.stretches()[0].saving == :resume
    }
  }
}

test "after a difference that doesn't repeat, the other continuations are still tried" {
  // The script's own run has the first restore, and the first continuation has the second.
  with Glitches = Plan { bad_restores: [2] } {
    report = savecheck.check(Capacitor {}, [[]], [[:wait], [:look]], scripts_only)
    expect report.failures() is [failure] and failure.trial.saving == :resume
  }
}

test "a loss that has been seen isn't dropped for one bad restore while it's cut down" {
  // The second restore shows the loss, and the third is for the same trial with no continuation.
  with Glitches = Plan { bad_restores: [3] } {
    report = savecheck.check(Capacitor {}, [[]], [[:look]], scripts_only)
    expect report.stretches().map(each => each.saving) == [:resume]
  }
}

test "one bad restore doesn't hide a loss that only one continuation shows, at one point" {
  purse = Purse { can_duplicate: each(false, true) }
  scripts: List<List<Errand>> = [[:earn, :spend]]
  var steady = Card {}
  with Slots = edit steady {
    _ = savecheck.check(purse, scripts, [[:count]], scripts_only)
  }

  for bad_restore in 0..=steady.restores {
    with Slots = Card { bad_restore } {
      report = savecheck.check(purse, scripts, [[:count]], scripts_only)
      expect ways_and_ends(report) == [(:resume, 1, 1)]
    }
  }
}

test "an inconclusive diagnosis has no causes, and the report's text" {
  with Glitches = Plan { bad_restores: [1] } {
    diagnosis = savecheck.diagnose(Gauge {}, [[:look]], options: scripts_only)
    expect diagnosis.report is :inconclusive(_, _) and diagnosis.causes.is_empty()
    expect "{diagnosis}" == "{diagnosis.report}"
  }
}

test "whichever restore goes wrong, the same stretches are found" {
  game = Game { can_duplicate: each(false, true) }
  for noisy_restore in 1..=quiet_tally(game).restores {
    with Watcher = Tally { noisy_restore } { expect_both_losses(game) }
  }
}

test "whichever restore goes wrong while cutting down, the same causes are found" {
  game = Game { can_duplicate: each(false, true) }
  var checking = Tally {}
  with Watcher = edit checking {
    _ = savecheck.check(game, [short_script], [[:wait, :count]], watched.small_search)
  }

  for noisy_restore in checking.restores + 1..=quiet_diagnosis_tally(game).restores {
    with Watcher = Tally { noisy_restore } { expect_both_causes(game) }
  }
}

port Drive {
  is_busy() -> Bool
}

shared type Flaky { rng: random.Rng, odds: Int }

Flaky is Drive {
  fn is_busy(edit self) -> Bool { @rng.below(@odds) == 0 }
}

// A complete save, whose restore fails now and then.
type Move = walk | enter | open
data Doorman {}

Doorman is Computation {
  fn start(self) -> Int { 0 }

  fn step(self, edit count: Int, move: Move) {
    if move == :open { count += 1 }
  }

  fn save(self, edit count: Int) -> Int { count }

  fn restore(self, saved: Int) -> Int {
    if Drive.is_busy() { fail Problem("busy") }
    saved
  }

  fn observe(self, count: Int) -> Int { count }
}

const round: List<Move> = [:walk, :enter, :open, :walk]

fn check_doorman(script: List<Move>, odds: Int, seed: Int) -> Report<Move, Int> {
  with Drive = Flaky { rng: random.new(seed), odds } {
    savecheck.check(Doorman {}, [script], options: Options { breadth: 0 })
  }
}

fn savings_in(report: Report<Move, Int>) -> List<Saving> {
  if report is :inconclusive(trial, _) { return [trial.saving] }
  report.stretches().map(each => each.saving) + report.failures().map(each => each.trial.saving)
}

test "a restore that seldom fails isn't a second session that has no first" {
  set_time_limit(120s)
  script = List.filled(10, round).flat_map(each => each)
  for seed in 0..200 {
    expect not savings_in(check_doorman(script, 100, seed)).has(:resume_after([]))
  }
}

// The place of a way of saving in README.md's table. One that has no first session has none.
fn rank(saving: Saving) -> Int? {
  match saving {
    :resume => 0
    :save_and_continue => 1
    :resume_repeatedly(_) => 2
    :save_repeatedly(_) => 3
    :resume_after([_, ..]) => 4
    :resume_after_saves([_, ..]) => 5
    else => none
  }
}

test "whichever restores fail, a report has real ways of saving, in order, and no point twice" (
  seed: Int,
) {
  var rng = random.new(seed)
  for _ in 0..20 {
    report = check_doorman(round[..1 + rng.below(4)], odds: 2 + rng.below(40), rng.below(1_000_000))
    expect savings_in(report).all(saving => rank(saving) is not none)
    expect report.stretches().filter_map(stretch => rank(stretch.saving)).is_sorted()
    tried = report.failures().map(failure => (failure.trial.saving, failure.trial.save_point))
    expect tried.all(each => tried.count(other => other == each) == 1)
  }
}
