// Once a script's replays are seen to vary, it's searched again, and keeps what was found.
import savecheck { Computation, Options }
import ./support/glitches { Action, Capacitor, Flicker, Glitches, Plan, scripts_only }
import ./support/outlines { ways_and_ends }

// Counts the restores of a check that has these bad ones, and no failure.
fn restores_with(bad_restores: List<Int>) -> Int {
  var plan = Plan { bad_restores }
  with Glitches = edit plan {
    expect savecheck.check(Flicker {}, [[:wait]], options: scripts_only) is not :unsafe(_)
  }

  plan.restores
}

test "a script is searched 16 more times after two flukes, and not after one" {
  // A fluke costs its 8 replays, and the first is also given a second try.
  one_search = restores_with([])
  expect restores_with([1]) == one_search + 9
  expect restores_with([1, 10]) == 17 * one_search + 17
}

test "a script is searched again after a failure that varies, and not after a steady one" {
  var steady = Plan {}, varied = Plan { bad_restores: [2] }
  with Glitches = edit steady {
    _ = savecheck.check(Capacitor {}, [[:look]], options: scripts_only)
  }

  with Glitches = edit varied {
    _ = savecheck.check(Capacitor {}, [[:look]], options: scripts_only)
  }

  expect varied.restores > 8 * steady.restores
}

test "once runs have varied, a difference has 16 times the replays in which to repeat" {
  // Point 0 has two flukes and their replays, so restore 19 is the first at point 1.
  with Glitches = Plan { bad_restores: [1, 10, 19, 19 + 16 * 8] } {
    report = savecheck.check(Flicker {}, [[:wait]], options: scripts_only)
    expect report.failures() is [failure]
      and failure.trial.save_point == 1
      and not failure.is_steady
  }

  with Glitches = Plan { bad_restores: [1, 10, 19, 20 + 16 * 8] } {
    expect savecheck.check(Flicker {}, [[:wait]], options: scripts_only) is :inconclusive(_, _)
  }
}

// Only one kind of restore can go wrong: a run's first if it has had no input, its third, or one
// whose run was saved and then had a lone wait. The light then stays on.
type Risk = at_start | third_session | lone_wait
data Relay { risk: Risk }

data Contacts {
  steps: Int = 0,
  restores: Int = 0,
  since_save: List<Action>? = none,
  is_lit: Bool = false,
}

Relay is Computation {
  fn start(self) -> Contacts { Contacts {} }

  fn step(self, edit contacts: Contacts, action: Action) {
    contacts.steps += 1
    if edit contacts.since_save is some(inputs) { inputs.push(action) }
  }

  fn save(self, edit contacts: Contacts) -> Contacts {
    replace(edit contacts, Contacts { ..contacts, since_save: [] })
  }

  fn restore(self, saved: Contacts) -> Contacts {
    is_at_risk = match @risk {
      :at_start => saved.steps == 0 and saved.restores == 0
      :third_session => saved.restores == 2
      :lone_wait => saved.since_save is some([:wait])
    }

    is_lit = saved.is_lit or (is_at_risk and Glitches.on_restore())
    Contacts { steps: saved.steps, restores: saved.restores + 1, is_lit }
  }

  fn observe(self, contacts: Contacts) -> Bool { contacts.is_lit }
}

// The stretches of a check in which these go wrong, of the restores that can.
fn Relay.stretches(
  self,
  script: List<Action>,
  bad_restores: List<Int>,
) -> List<(savecheck.Saving, Int, Int)> {
  with Glitches = Plan { bad_restores } {
    report = savecheck.check(self, [script], options: Options { ..scripts_only, repeats: 2 })
    ways_and_ends(report)
  }
}

test "a failure is still reported if looking harder never shows it again" {
  // It takes a difference and one replay, after two runs that find a chain and cut it down.
  (risk, enough) = each((Risk.lone_wait, 2), (Risk.third_session, 4))
  for count in enough..40 {
    bad_restores = List.filled_by(count, at => at + 1)
    expect not Relay { risk }.stretches([:look, :wait, :look], bad_restores).is_empty()
  }
}

test "a failure is still reported if looking harder finds an earlier one" {
  // The first search passes the first wait and has 8 replays of the second, so 11 begins the next.
  expect Relay { risk: :lone_wait }.stretches([:look, :wait, :look, :wait], [2, 3, 11, 12])
    == [(:resume_after_saves([1]), 2, 2), (:resume_after_saves([3]), 4, 4)]
}

test "what one restore does isn't blamed on repeated saving, or on a later point" {
  // The first to go wrong is in a repeated resume, a repeated save or a second session. All the
  // rest do too, apart from its first replay.
  first = each(2, 3, 4)
  bad_restores = [first] + List.filled_by(10_000, at => first + 2 + at)
  script = List.filled(each(0, 2), Action.wait)
  expect Relay { risk: :at_start }.stretches(script, bad_restores) == [(:resume, 0, 0)]
}

test "a fluke in a chain of resumes counts towards looking harder" {
  // The chain and its second try each go wrong once, and only a later search meets the rest.
  bad_restores = [1, 3] + List.filled_by(100, at => 20 + at)
  expect not Relay { risk: :third_session }.stretches([:wait, :wait], bad_restores).is_empty()
}
