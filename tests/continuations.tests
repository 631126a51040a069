// Which continuations are tried besides the rest of a script, and which one a failure is given.
import savecheck { Difference, Options }
import ./support/arena { Arena, Move }
import ./support/outlines { ends }
import ./support/quest { Deed, Quest }
import ./support/vault { Vault }

test "a made-up continuation shows damage that the script never does" {
  arena = Arena { flaw: :forgets_charge }
  script: List<Move> = [:hit, :charge, :wait]
  expect savecheck.check(arena, [script], options: Options { breadth: 0 }) is :safe

  report = savecheck.check(arena, [script])
  expect ends(report) == [(2, 3)]
  for failure in report.failures() {
    expect failure.trial.continuation() == [:hit]
    expect savecheck.replay(arena, failure.trial) == failure.difference
  }
}

test "the user's continuations bring in inputs that no script has" {
  arena = Arena { flaw: :forgets_charge }
  expect savecheck.check(arena, [[:charge]]) is :safe

  report = savecheck.check(arena, [[:charge]], continuations: [[:relax, :wait]])
  expect report.failures().map(failure => failure.trial.continuation()) == [[:relax]]
}

test "a random continuation is cut down to the inputs that it needs" {
  report =
    savecheck.check(Vault { turns_needed: 4 }, [[:wait, :pull, :pay]], continuations: [[:turn]])
  [failure] = report.failures() else panic("only the last point has credit")
  expect failure.trial.continuation() == [:turn, :turn, :turn, :turn, :pull]
  expect failure.difference.hidden_for == 5
}

// Recordings of a mouse have more distinct inputs than can all be tried.
test "recordings of a harmless mouse don't hide a forgotten charge" {
  aims = List.filled_by(20, script => List.filled_by(10, at => Move.aim(10 * script + at)))
  scripts: List<List<Move>> = [[:hit, :charge]]
  options = Options { breadth: 4, depth: 4, seed: each(0..10) }
  arena = Arena { flaw: :forgets_charge }
  expect savecheck.check(arena, scripts + aims, options: options).stretches() is [stretch]
    and (stretch.script, stretch.first, stretch.last) == (0, 2, 2)
    and stretch.opened_by == :charge
    and stretch.failures[0].trial.continuation() == [:hit]
    and stretch.failures[0].difference
      == Difference<Int> { hidden_for: 1, expected: :observed(6), actual: :observed(2) }
}

test "a given continuation is tried before those that a script would get alone" {
  quest = Quest { mistakes: [:forgets_timer, :forgets_shield] }
  scripts: List<List<Deed>> = [[:poison, :shield], [:walk, :key]]
  report = savecheck.check(quest, scripts, [[:attack]], Options { breadth: 3, seed: each(0..10) })
  expect report.failures().filter(each => each.trial.lead_in() == scripts[0]) is [failure]
    and failure.trial.continuation() == [:attack]
    and failure.difference
      == Difference<Int> { hidden_for: 1, expected: :observed(99), actual: :observed(95) }
}
