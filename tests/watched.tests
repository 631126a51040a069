// Watches every run that a check makes, and holds the report to what those runs showed.
import savecheck { Computation, Options }

port Watcher {
  begin_run() -> Int
  note_save()
  note_observation(noise: Int)
}

// One run is noisy from its start. Runs are numbered from 1, and they never overlap.
shared type Tally {
  noisy_run: Int,
  runs: Int = 0,
  has_saved: Bool = false,
  saw_disagreement: Bool = false,  // The noise was observed in a run that hadn't been interrupted.
}

Tally is Watcher {
  fn begin_run(edit self) -> Int {
    @runs += 1
    @has_saved = false
    if @runs == @noisy_run { 1 } else { 0 }
  }

  fn note_save(edit self) { @has_saved = true }

  fn note_observation(edit self, noise: Int) {
    if noise != 0 and not @has_saved { @saw_disagreement = true }
  }
}

// A save forgets the coins, which only show when they're counted. Each restore also uses up a life.
type Action = wait | earn | spend | count
data Game {}
data Player { noise: Int, coins: Int = 0, counted: Int = 0, lives: Int = 3 }

Game is Computation {
  fn start(self) -> Player { Player { noise: Watcher.begin_run() } }

  fn step(self, edit player: Player, action: Action) {
    match action {
      :wait => {}
      :earn => player.coins += 1
      :spend => player.coins = 0
      :count => player.counted = player.coins
    }
  }

  fn save(self, edit player: Player) -> Player {
    Watcher.note_save()
    Player { ..player, coins: 0 }
  }

  fn restore(self, saved: Player) -> Player { Player { ..saved, lives: saved.lives - 1 } }

  fn observe(self, player: Player) -> (Int, Int, Bool) {
    Watcher.note_observation(player.noise)
    (player.noise, player.counted, player.lives > 0)
  }
}

fn check_game() -> savecheck.Report<Action, (Int, Int, Bool)> {
  options = Options { breadth: 0, repeats: 2, confirmations: 2 }
  savecheck.check(Game {}, [[:wait, :earn, :wait, :spend, :wait]], [[:wait, :count]], options)
}

test "whichever run disagrees with the rest, that's seen before it's saved, and reported" {
  var quiet = Tally { noisy_run: 0 }
  with Watcher = edit quiet {
    expect check_game().stretches().map(each => each.saving) == [:resume, :resume_after([0, 1])]
  }

  for noisy_run in 1..=quiet.runs {
    var tally = Tally { noisy_run }
    report = with Watcher = edit tally { check_game() }
    expect report is :nondeterministic(_) and tally.saw_disagreement
  }
}
