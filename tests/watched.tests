// Watches every run that a check makes, and holds the report to what those runs showed.
import savecheck { Computation, Trial }
import ./support/watched {
  Action, Game, Player, Tally, Watcher, check, diagnose, expect_both_causes, expect_both_losses,
  options, quiet_diagnosis_tally, quiet_tally, short_script,
}

test "whichever run disagrees with the rest before it's saved, that's all that is reported" {
  game = Game { can_duplicate: each(false, true) }
  for noisy_run in 1..=quiet_tally(game).runs {
    with Watcher = Tally { noisy_run } { expect check(game) is :nondeterministic(_) }
  }
}

test "whichever observation of a check disagrees before a save, that's all that is reported" {
  game = Game { can_duplicate: each(false, true) }
  for misread_observation in 1..=quiet_tally(game).observations {
    with Watcher = Tally { misread_observation } { expect check(game) is :nondeterministic(_) }
  }
}

test "whichever restore goes wrong, the same stretches are found" {
  game = Game { can_duplicate: each(false, true) }
  for noisy_restore in 1..=quiet_tally(game).restores {
    with Watcher = Tally { noisy_restore } { expect_both_losses(game) }
  }
}

// The same game, which can't be saved while there are coins to lose, or before it has had any.
data Wary { game: Game }
data Visit { player: Player, has_earned: Bool = false }

Wary is Computation {
  fn start(self) -> Visit { Visit { player: @game.start() } }

  fn step(self, edit visit: Visit, action: Action) {
    @game.step(edit visit.player, action)
    if action == :earn { visit.has_earned = true }
  }

  fn allows_saving(self, visit: Visit) -> Bool { visit.has_earned and visit.player.coins == 0 }
  fn save(self, edit visit: Visit) -> Player { @game.save(edit visit.player) }

  fn restore(self, saved: Player) -> Visit {
    Visit { player: @game.restore(saved), has_earned: true }
  }

  fn observe(self, visit: Visit) -> (Int, Int, Bool) { @game.observe(visit.player) }
}

const wary = Wary { game: Game { can_duplicate: false } }

test "a replay whose saves are skipped is an uninterrupted run until it makes one" {
  lead_in: List<Action> = each([:wait, :earn], [:wait, :earn, :spend])
  saving: savecheck.Saving = each(:resume, :resume_after([0, 2]), :resume_after_saves([1]))
  trial = Trial.new(lead_in, [:wait, :count], saving)
  var quiet = Tally {}
  with Watcher = edit quiet { expect savecheck.replay(wary, trial) is none }

  for misread_observation in 1..=quiet.observations {
    with Watcher = Tally { misread_observation } {
      expect savecheck.replay(wary, trial) fails found and trial.inputs().starts_with(found.inputs)
    }
  }
}

test "a cut whose saves are skipped is an uninterrupted run until it makes one" {
  scripts: List<List<Action>> = [[:earn, :spend, :wait, :wait]]
  var quiet = Tally {}
  with Watcher = edit quiet {
    expect savecheck.diagnose(wary, scripts, [], options).causes.map(cause => cause.trial)
      == [Trial<Action>.new([:earn, :spend], [], :resume_after([2, 2]))]
  }

  for misread_observation in 1..=quiet.observations {
    with Watcher = Tally { misread_observation } {
      expect savecheck.diagnose(wary, scripts, [], options).report is :nondeterministic(_)
    }
  }
}

fn expect_no_causes(game: Game) {
  diagnosis = diagnose(game)
  expect diagnosis.report is :nondeterministic(_) and diagnosis.causes.is_empty()
}

test "whichever run or observation of a diagnosis disagrees before a save, there are no causes" {
  game = Game { can_duplicate: each(false, true) }
  quiet = quiet_diagnosis_tally(game)
  for noisy_run in 1..=quiet.runs {
    with Watcher = Tally { noisy_run } { expect_no_causes(game) }
  }

  for misread_observation in 1..=quiet.observations {
    with Watcher = Tally { misread_observation } { expect_no_causes(game) }
  }
}

test "whichever restore goes wrong while cutting down, the same causes are found" {
  game = Game { can_duplicate: each(false, true) }
  var checking = Tally {}
  with Watcher = edit checking {
    _ = savecheck.check(game, [short_script], [[:wait, :count]], options)
  }

  for noisy_restore in checking.restores + 1..=quiet_diagnosis_tally(game).restores {
    with Watcher = Tally { noisy_restore } { expect_both_causes(game) }
  }
}
