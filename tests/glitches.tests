// Computations that misbehave in chosen runs, to see which runs are made and what's made of them.
import savecheck { Computation, Options }
import ./support/glitches {
  Action, Capacitor, Flicker, Gauge, Glitches, Plan, faulty_look, scripts_only,
}
import ./support/outlines { scripts_and_ends, ways_and_ends }
import ./support/purse { Card, Errand, Purse, Slots }

test "a drift after the very last save withdraws the findings, whichever script shows it" {
  gauge = Gauge { restore_is_broken: each(false, true) }
  var scripts: List<List<Action>> = [[:wait], [:wait], [:wait]]
  scripts[each(0..3)] = [:look]

  var steady = Plan {}
  with Glitches = edit steady {
    report = savecheck.check(gauge, scripts, options: scripts_only)
    expect if gauge.restore_is_broken { report is :unsafe(_) } else { report is :safe }
  }

  with Glitches = Plan { drifts_after_saves: steady.saves } {
    expect savecheck.check(gauge, scripts, options: scripts_only) == :nondeterministic(faulty_look)
  }
}

test "a difference is replayed exactly as often as the options say" {
  options = Options { ..scripts_only, confirmations: each(1, 2, 3, 11) }

  // The first restore finds the difference, and each replay makes one more.
  with Glitches = Plan { bad_restores: [1, 1 + options.confirmations] } {
    report = savecheck.check(Gauge {}, [[:look]], options: options)
    expect report.failures() is [failure]
      and failure.trial.save_point == 0
      and failure.is_steady == (options.confirmations == 1)
  }

  // The restore after those isn't a replay, so its difference has to repeat for itself.
  with Glitches = Plan { bad_restores: [1, 2 + options.confirmations] } {
    expect savecheck.check(Gauge {}, [[:look]], options: options) is :inconclusive(_, _)
  }
}

expect Options {}.confirmations == 8

test "each replay is made beside a new uninterrupted run, which has to agree" {
  // Two runs make the baseline and a third finds the difference. Then they come in pairs.
  replay = each(0..11)
  with Glitches = Plan { bad_starts: [4 + 2 * replay] } {
    options = Options { ..scripts_only, confirmations: 11 }
    expect savecheck.check(Gauge { restore_is_broken: true }, [[:look]], options: options)
      == :nondeterministic(faulty_look)
  }
}

test "a run that had gone wrong before it was saved isn't blamed on the save" {
  // The fifth run is saved just after its look, and the seventh would replay it.
  with Glitches = Plan { bad_starts: [5, 7] } {
    expect savecheck.check(Gauge {}, [[:look]], options: scripts_only)
      == :nondeterministic(faulty_look)
  }
}

test "runs that take turns to go wrong aren't blamed on the save" {
  // Only a continuation looks, so the script's own runs agree.
  with Glitches = Plan { cycle: [true, false] } {
    expect savecheck.check(Gauge {}, [[:wait]], [[:look]], scripts_only) is :nondeterministic(_)
  }
}

test "runs that go wrong in any short cycle aren't blamed on the save" {
  for period in 2..=8 {
    for pattern in 1..(1 << period) - 1 {
      with Glitches = Plan { cycle: List.filled_by(period, at => (pattern >> at) % 2 == 1) } {
        expect savecheck.check(Gauge {}, [[]], [[:look]], scripts_only) is not :unsafe(_)
      }
    }
  }
}

test "one bad restore is inconclusive, in whichever part of the search it falls" {
  scripts: List<List<Action>> = [[:wait, :wait, :wait], [:wait]]
  options = Options { breadth: 1, depth: 2 }
  var steady = Plan {}
  with Glitches = edit steady {
    expect savecheck.check(Flicker {}, scripts, options: options) is :safe
  }

  for restore in 1..=steady.restores {
    with Glitches = Plan { bad_restores: [restore] } {
      expect savecheck.check(Flicker {}, scripts, options: options)
          is :inconclusive(trial, difference)
        and difference.actual == :observed(true)
        and trial.continuation().is_empty()
    }
  }
}

test "one bad restore doesn't hide a loss that a script shows" {
  scripts: List<List<Action>> = [[:look], [:wait]]
  var steady = Plan {}
  with Glitches = edit steady {
    _ = savecheck.check(Capacitor {}, scripts, options: scripts_only)
  }

  for restore in 1..=steady.restores {
    with Glitches = Plan { bad_restores: [restore] } {
      report = savecheck.check(Capacitor {}, scripts, options: scripts_only)
      expect scripts_and_ends(report) == [(0, 0, 0)]
      expect report.stretches()[0].saving == :resume
    }
  }
}

test "after a difference that doesn't repeat, the other continuations are still tried" {
  // The script's own run has the first restore, and the first continuation has the second.
  with Glitches = Plan { bad_restores: [2] } {
    report = savecheck.check(Capacitor {}, [[]], [[:wait], [:look]], scripts_only)
    expect report.failures() is [failure] and failure.trial.saving == :resume
  }
}

test "a loss that has been seen isn't dropped for one bad restore while it's cut down" {
  // The second restore shows the loss, and the third is for the same trial with no continuation.
  with Glitches = Plan { bad_restores: [3] } {
    report = savecheck.check(Capacitor {}, [[]], [[:look]], scripts_only)
    expect report.stretches().map(each => each.saving) == [:resume]
  }
}

// Counts the restores of a check that has these bad ones, and no failure.
fn restores_with(bad_restores: List<Int>) -> Int {
  var plan = Plan { bad_restores }
  with Glitches = edit plan {
    expect savecheck.check(Flicker {}, [[:wait]], options: scripts_only) is not :unsafe(_)
  }

  plan.restores
}

test "a script is searched 16 more times after two flukes, and not after one" {
  // A fluke costs its 8 replays, and the first is also given a second try.
  one_search = restores_with([])
  expect restores_with([1]) == one_search + 9
  expect restores_with([1, 10]) == 17 * one_search + 17
}

test "a script is searched again after a failure that varies, and not after a steady one" {
  var steady = Plan {}, varied = Plan { bad_restores: [2] }
  with Glitches = edit steady {
    _ = savecheck.check(Capacitor {}, [[:look]], options: scripts_only)
  }

  with Glitches = edit varied {
    _ = savecheck.check(Capacitor {}, [[:look]], options: scripts_only)
  }

  expect varied.restores > 8 * steady.restores
}

test "once runs have varied, a difference has 16 times the replays in which to repeat" {
  // Point 0 has two flukes and their replays, so restore 19 is the first at point 1.
  with Glitches = Plan { bad_restores: [1, 10, 19, 19 + 16 * 8] } {
    report = savecheck.check(Flicker {}, [[:wait]], options: scripts_only)
    expect report.failures() is [failure]
      and failure.trial.save_point == 1
      and not failure.is_steady
  }

  with Glitches = Plan { bad_restores: [1, 10, 19, 20 + 16 * 8] } {
    expect savecheck.check(Flicker {}, [[:wait]], options: scripts_only) is :inconclusive(_, _)
  }
}

// Only one kind of restore can go wrong: a run's first if it has had no input, its third, or one
// whose run was saved and then had a lone wait. The light then stays on.
type Risk = at_start | third_session | lone_wait
data Relay { risk: Risk }

data Contacts {
  steps: Int = 0,
  restores: Int = 0,
  since_save: List<Action>? = none,
  is_lit: Bool = false,
}

Relay is Computation {
  fn start(self) -> Contacts { Contacts {} }

  fn step(self, edit contacts: Contacts, action: Action) {
    contacts.steps += 1
    if edit contacts.since_save is some(inputs) { inputs.push(action) }
  }

  fn save(self, edit contacts: Contacts) -> Contacts {
    replace(edit contacts, Contacts { ..contacts, since_save: [] })
  }

  fn restore(self, saved: Contacts) -> Contacts {
    is_at_risk = match @risk {
      :at_start => saved.steps == 0 and saved.restores == 0
      :third_session => saved.restores == 2
      :lone_wait => saved.since_save is some([:wait])
    }

    is_lit = saved.is_lit or (is_at_risk and Glitches.on_restore())
    Contacts { steps: saved.steps, restores: saved.restores + 1, is_lit }
  }

  fn observe(self, contacts: Contacts) -> Bool { contacts.is_lit }
}

// The stretches of a check in which these go wrong, of the restores that can.
fn Relay.stretches(
  self,
  script: List<Action>,
  bad_restores: List<Int>,
) -> List<(savecheck.Saving, Int, Int)> {
  with Glitches = Plan { bad_restores } {
    report = savecheck.check(self, [script], options: Options { ..scripts_only, repeats: 2 })
    ways_and_ends(report)
  }
}

test "a failure is still reported if looking harder never shows it again" {
  // It takes a difference and one replay, after two runs that find a chain and cut it down.
  (risk, enough) = each((Risk.lone_wait, 2), (Risk.third_session, 4))
  for count in enough..40 {
    bad_restores = List.filled_by(count, at => at + 1)
    expect not Relay { risk }.stretches([:look, :wait, :look], bad_restores).is_empty()
  }
}

test "a failure is still reported if looking harder finds an earlier one" {
  // The first search passes the first wait and has 8 replays of the second, so 11 begins the next.
  expect Relay { risk: :lone_wait }.stretches([:look, :wait, :look, :wait], [2, 3, 11, 12])
    == [(:resume_after_saves([1]), 2, 2), (:resume_after_saves([3]), 4, 4)]
}

test "what one restore does isn't blamed on repeated saving, or on a later point" {
  // The first to go wrong is in a repeated resume, a repeated save or a second session. All the
  // rest do too, apart from its first replay.
  first = each(2, 3, 4)
  bad_restores = [first] + List.filled_by(10_000, at => first + 2 + at)
  script = List.filled(each(0, 2), Action.wait)
  expect Relay { risk: :at_start }.stretches(script, bad_restores) == [(:resume, 0, 0)]
}

test "a fluke in a chain of resumes counts towards looking harder" {
  // The chain and its second try each go wrong once, and only a later search meets the rest.
  bad_restores = [1, 3] + List.filled_by(100, at => 20 + at)
  expect not Relay { risk: :third_session }.stretches([:wait, :wait], bad_restores).is_empty()
}

test "one bad restore doesn't hide a loss that only one continuation shows, at one point" {
  purse = Purse { can_duplicate: each(false, true) }
  scripts: List<List<Errand>> = [[:earn, :spend]]
  var steady = Card {}
  with Slots = edit steady {
    _ = savecheck.check(purse, scripts, [[:count]], scripts_only)
  }

  for bad_restore in 0..=steady.restores {
    with Slots = Card { bad_restore } {
      report = savecheck.check(purse, scripts, [[:count]], scripts_only)
      expect ways_and_ends(report) == [(:resume, 1, 1)]
    }
  }
}

// A restore makes it ring from the next input on, or a bad one from the second.
data Alarm {}

Alarm is Computation {
  fn start(self) -> Int? { none }
  fn step(self, edit rings_in: Int?, _action: Action) { rings_in = rings_in.map(left => left - 1) }
  fn save(self, edit _rings_in: Int?) -> Int { 0 }

  fn restore(self, _saved: Int) -> Int? {
    if Glitches.on_restore() { 2 } else { 1 }
  }

  fn observe(self, rings_in: Int?) -> Bool { rings_in is some(left) and left <= 0 }
}

test "a failure isn't steady if its replays show the same thing at another time" {
  scripts: List<List<Action>> = [[:wait, :wait]]
  var steady = Plan {}, late_ones = 0
  with Glitches = edit steady { _ = savecheck.check(Alarm {}, scripts) }

  for restore in 1..=steady.restores {
    with Glitches = Plan { bad_restores: [restore] } {
      for failure in savecheck.check(Alarm {}, scripts).failures() {
        if failure.difference.hidden_for == 2 { late_ones += 1 }
        if failure.is_steady {
          expect failure.difference.hidden_for == 1
          expect savecheck.replay(Alarm {}, failure.trial) == failure.difference
        }
      }
    }
  }

  expect late_ones > 0
}

test "an inconclusive diagnosis has no causes, and the report's text" {
  with Glitches = Plan { bad_restores: [1] } {
    diagnosis = savecheck.diagnose(Gauge {}, [[:look]], options: scripts_only)
    expect diagnosis.report is :inconclusive(_, _) and diagnosis.causes.is_empty()
    expect "{diagnosis}" == "{diagnosis.report}"
  }
}

test "a stretch with one failure that isn't steady is a cause by itself, after the steady ones" {
  // The second restore is the first replay of script 0's first failure.
  with Glitches = Plan { bad_restores: [1] + List.filled_by(2_000, at => at + 3) } {
    diagnosis = savecheck.diagnose(Gauge {}, [[:wait, :look], [:look]], options: scripts_only)
    expect diagnosis.report.stretches() is [varied, _]
      and varied.failures.map(failure => failure.is_steady) == [false, true, true]
      and diagnosis.causes is [steady, whole]
      and steady.point_count() == 2
      and not whole.is_steady
      and (whole.trial, whole.failures) == (varied.failures[1].trial, varied.failures)
  }
}
