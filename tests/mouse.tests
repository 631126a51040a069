// Recordings of a mouse have more distinct inputs than can all be tried.
import savecheck { Difference, Options }
import ./support/arena { Arena, Move }
import ./support/quest { Deed, Quest }

test "recordings of a harmless mouse don't hide a forgotten charge" {
  aims = List.filled_by(20, script => List.filled_by(10, at => Move.aim(10 * script + at)))
  scripts: List<List<Move>> = [[:hit, :charge]]
  options = Options { breadth: 4, depth: 4, seed: each(0..10) }
  arena = Arena { flaw: :forgets_charge }
  expect savecheck.check(arena, scripts + aims, options: options).stretches() is [stretch]
    and (stretch.script, stretch.first, stretch.last) == (0, 2, 2)
    and stretch.opened_by == :charge
    and stretch.failures[0].trial.continuation() == [:hit]
    and stretch.failures[0].difference
      == Difference<Int> { hidden_for: 1, expected: :observed(6), actual: :observed(2) }
}

test "a given continuation is tried before those that a script would get alone" {
  quest = Quest { mistakes: [:forgets_timer, :forgets_shield] }
  scripts: List<List<Deed>> = [[:poison, :shield], [:walk, :key]]
  report = savecheck.check(quest, scripts, [[:attack]], Options { breadth: 3, seed: each(0..10) })
  expect report.failures().filter(each => each.trial.lead_in() == scripts[0]) is [failure]
    and failure.trial.continuation() == [:attack]
    and failure.difference
      == Difference<Int> { hidden_for: 1, expected: :observed(99), actual: :observed(95) }
}
