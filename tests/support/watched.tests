// A game with two mistakes, whose every run is watched, so that a report can be held to what those
// runs showed.
import savecheck { Computation, Diagnosis, Options, Report, Trial }
import ./outlines { ways_and_ends }

pub port Watcher {
  begin_run() -> Int
  note_save()
  misread() -> Int
  misrestore() -> Int
}

// One run may be noisy from its start or from one restore, or one observation may be misread, of
// those that come before a run's first save. All are numbered from 1, and runs never overlap.
pub shared type Tally {
  pub noisy_run: Int = 0,
  pub noisy_restore: Int = 0,
  pub misread_observation: Int = 0,
  pub runs: Int = 0,
  pub restores: Int = 0,
  pub observations: Int = 0,
  pub has_saved: Bool = false,
}

pub Tally is Watcher {
  fn begin_run(edit self) -> Int {
    @runs += 1
    @has_saved = false
    if @runs == @noisy_run { 1 } else { 0 }
  }

  fn note_save(edit self) { @has_saved = true }

  fn misread(edit self) -> Int {
    if @has_saved { return 0 }
    @observations += 1
    if @observations == @misread_observation { 1 } else { 0 }
  }

  fn misrestore(edit self) -> Int {
    @restores += 1
    if @restores == @noisy_restore { 1 } else { 0 }
  }
}

// A save forgets the coins, which only show when they're counted. Each restore also uses up a life.
pub type Action = wait | earn | spend | count
pub data Game { can_duplicate: Bool }
pub data Player { noise: Int, coins: Int = 0, counted: Int = 0, lives: Int = 3 }

pub Game is Computation {
  fn start(self) -> Player { Player { noise: Watcher.begin_run() } }

  fn step(self, edit player: Player, action: Action) {
    match action {
      :wait => {}
      :earn => player.coins += 1
      :spend => player.coins = 0
      :count => player.counted = player.coins
    }
  }

  fn save(self, edit player: Player) -> Player {
    Watcher.note_save()
    Player { ..player, coins: 0 }
  }

  fn restore(self, saved: Player) -> Player {
    Player { ..saved, noise: saved.noise + Watcher.misrestore(), lives: saved.lives - 1 }
  }

  fn observe(self, player: Player) -> (Int, Int, Bool) {
    (player.noise + Watcher.misread(), player.counted, player.lives > 0)
  }

  fn duplicate(self, player: Player) -> Player? {
    if @can_duplicate { player } else { none }
  }
}

pub const small_search = Options { breadth: 0, repeats: 2, confirmations: 2 }

pub fn check_game(game: Game) -> Report<Action, (Int, Int, Bool)> {
  savecheck.check(
    game,
    [[:wait, :earn, :wait, :spend, :wait]],
    [[:wait, :wait, :count]],
    small_search,
  )
}

pub fn expect_both_losses(game: Game) {
  expect ways_and_ends(check_game(game)) == [(:resume, 2, 3), (:resume_after([0, 1]), 1, 5)]
}

// Counts the calls that a check makes when nothing is noisy.
pub fn quiet_tally(game: Game) -> Tally {
  var quiet = Tally {}
  with Watcher = edit quiet { expect_both_losses(game) }
  quiet
}

pub const short_script: List<Action> = [:wait, :earn, :spend]

pub fn diagnose_game(game: Game) -> Diagnosis<Action, (Int, Int, Bool)> {
  savecheck.diagnose(game, [short_script], [[:wait, :count]], small_search)
}

// The lives are lost with no input at all, and the coins once one has been earned.
pub fn expect_both_causes(game: Game) {
  expect diagnose_game(game).causes.map(cause => cause.trial)
    == [Trial<Action>.new([], [], :resume_after([0, 0])), Trial<Action>.new([:earn], [:count])]
}

pub fn quiet_diagnosis_tally(game: Game) -> Tally {
  var quiet = Tally {}
  with Watcher = edit quiet { expect_both_causes(game) }
  quiet
}
