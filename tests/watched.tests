// Watches every run that a check makes, and holds the report to what those runs showed.
import savecheck { Computation, Options, Trial }
import ./support/outlines { ways_and_ends }

port Watcher {
  begin_run() -> Int
  note_save()
  misread() -> Int
  misrestore() -> Int
}

// One run may be noisy from its start or from one restore, or one observation may be misread, of
// those that come before a run's first save. All are numbered from 1, and runs never overlap.
shared type Tally {
  noisy_run: Int = 0,
  noisy_restore: Int = 0,
  misread_observation: Int = 0,
  runs: Int = 0,
  restores: Int = 0,
  observations: Int = 0,
  has_saved: Bool = false,
}

Tally is Watcher {
  fn begin_run(edit self) -> Int {
    @runs += 1
    @has_saved = false
    if @runs == @noisy_run { 1 } else { 0 }
  }

  fn note_save(edit self) { @has_saved = true }

  fn misread(edit self) -> Int {
    if @has_saved { return 0 }
    @observations += 1
    if @observations == @misread_observation { 1 } else { 0 }
  }

  fn misrestore(edit self) -> Int {
    @restores += 1
    if @restores == @noisy_restore { 1 } else { 0 }
  }
}

// A save forgets the coins, which only show when they're counted. Each restore also uses up a life.
type Action = wait | earn | spend | count
data Game { can_duplicate: Bool }
data Player { noise: Int, coins: Int = 0, counted: Int = 0, lives: Int = 3 }

Game is Computation {
  fn start(self) -> Player { Player { noise: Watcher.begin_run() } }

  fn step(self, edit player: Player, action: Action) {
    match action {
      :wait => {}
      :earn => player.coins += 1
      :spend => player.coins = 0
      :count => player.counted = player.coins
    }
  }

  fn save(self, edit player: Player) -> Player {
    Watcher.note_save()
    Player { ..player, coins: 0 }
  }

  fn restore(self, saved: Player) -> Player {
    Player { ..saved, noise: saved.noise + Watcher.misrestore(), lives: saved.lives - 1 }
  }

  fn observe(self, player: Player) -> (Int, Int, Bool) {
    (player.noise + Watcher.misread(), player.counted, player.lives > 0)
  }

  fn duplicate(self, player: Player) -> Player? {
    if @can_duplicate { player } else { none }
  }
}

const options = Options { breadth: 0, repeats: 2, confirmations: 2 }

fn Game.check(self) -> savecheck.Report<Action, (Int, Int, Bool)> {
  savecheck.check(self, [[:wait, :earn, :wait, :spend, :wait]], [[:wait, :wait, :count]], options)
}

fn Game.expect_both_losses(self) {
  expect ways_and_ends(@check()) == [(:resume, 2, 3), (:resume_after([0, 1]), 1, 5)]
}

// Counts the calls that a check makes when nothing is noisy.
fn Game.quiet_tally(self) -> Tally {
  var quiet = Tally {}
  with Watcher = edit quiet { @expect_both_losses() }
  quiet
}

test "whichever run disagrees with the rest before it's saved, that's all that is reported" {
  game = Game { can_duplicate: each(false, true) }
  for noisy_run in 1..=game.quiet_tally().runs {
    with Watcher = Tally { noisy_run } { expect game.check() is :nondeterministic(_) }
  }
}

test "whichever observation of a check disagrees before a save, that's all that is reported" {
  game = Game { can_duplicate: each(false, true) }
  for misread_observation in 1..=game.quiet_tally().observations {
    with Watcher = Tally { misread_observation } { expect game.check() is :nondeterministic(_) }
  }
}

test "whichever restore goes wrong, the same stretches are found" {
  game = Game { can_duplicate: each(false, true) }
  for noisy_restore in 1..=game.quiet_tally().restores {
    with Watcher = Tally { noisy_restore } { game.expect_both_losses() }
  }
}

// The same game, which can't be saved while there are coins to lose, or before it has had any.
data Wary { game: Game }
data Visit { player: Player, has_earned: Bool = false }

Wary is Computation {
  fn start(self) -> Visit { Visit { player: @game.start() } }

  fn step(self, edit visit: Visit, action: Action) {
    @game.step(edit visit.player, action)
    if action == :earn { visit.has_earned = true }
  }

  fn allows_saving(self, visit: Visit) -> Bool { visit.has_earned and visit.player.coins == 0 }
  fn save(self, edit visit: Visit) -> Player { @game.save(edit visit.player) }

  fn restore(self, saved: Player) -> Visit {
    Visit { player: @game.restore(saved), has_earned: true }
  }

  fn observe(self, visit: Visit) -> (Int, Int, Bool) { @game.observe(visit.player) }
}

const wary = Wary { game: Game { can_duplicate: false } }

test "a replay whose saves are skipped is an uninterrupted run until it makes one" {
  lead_in: List<Action> = each([:wait, :earn], [:wait, :earn, :spend])
  saving: savecheck.Saving = each(:resume, :resume_after([0, 2]), :resume_after_saves([1]))
  trial = Trial.new(lead_in, [:wait, :count], saving)
  var quiet = Tally {}
  with Watcher = edit quiet { expect savecheck.replay(wary, trial) is none }

  for misread_observation in 1..=quiet.observations {
    with Watcher = Tally { misread_observation } {
      expect savecheck.replay(wary, trial) fails found and trial.inputs().starts_with(found.inputs)
    }
  }
}

test "a cut whose saves are skipped is an uninterrupted run until it makes one" {
  scripts: List<List<Action>> = [[:earn, :spend, :wait, :wait]]
  var quiet = Tally {}
  with Watcher = edit quiet {
    expect savecheck.diagnose(wary, scripts, [], options).causes.map(cause => cause.trial)
      == [Trial<Action>.new([:earn, :spend], [], :resume_after([2, 2]))]
  }

  for misread_observation in 1..=quiet.observations {
    with Watcher = Tally { misread_observation } {
      expect savecheck.diagnose(wary, scripts, [], options).report is :nondeterministic(_)
    }
  }
}

const short_script: List<Action> = [:wait, :earn, :spend]

fn Game.diagnose(self) -> savecheck.Diagnosis<Action, (Int, Int, Bool)> {
  savecheck.diagnose(self, [short_script], [[:wait, :count]], options)
}

// The lives are lost with no input at all, and the coins once one has been earned.
fn Game.expect_both_causes(self) {
  expect @diagnose().causes.map(cause => cause.trial)
    == [Trial<Action>.new([], [], :resume_after([0, 0])), Trial<Action>.new([:earn], [:count])]
}

fn Game.quiet_diagnosis_tally(self) -> Tally {
  var quiet = Tally {}
  with Watcher = edit quiet { @expect_both_causes() }
  quiet
}

fn Game.expect_no_causes(self) {
  diagnosis = @diagnose()
  expect diagnosis.report is :nondeterministic(_) and diagnosis.causes.is_empty()
}

test "whichever run or observation of a diagnosis disagrees before a save, there are no causes" {
  game = Game { can_duplicate: each(false, true) }
  quiet = game.quiet_diagnosis_tally()
  for noisy_run in 1..=quiet.runs {
    with Watcher = Tally { noisy_run } { game.expect_no_causes() }
  }

  for misread_observation in 1..=quiet.observations {
    with Watcher = Tally { misread_observation } { game.expect_no_causes() }
  }
}

test "whichever restore goes wrong while cutting down, the same causes are found" {
  game = Game { can_duplicate: each(false, true) }
  var checking = Tally {}
  with Watcher = edit checking {
    _ = savecheck.check(game, [short_script], [[:wait, :count]], options)
  }

  for noisy_restore in checking.restores + 1..=game.quiet_diagnosis_tally().restores {
    with Watcher = Tally { noisy_restore } { game.expect_both_causes() }
  }
}
