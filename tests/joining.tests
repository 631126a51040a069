// A failure that needs many inputs joins an earlier one's trial, which keeps a diagnosis quick.
import random
import savecheck { Computation, Diagnosis, Options, Place, Problem }

port Meter {
  note_step()
}

shared type Counter { steps: Int = 0 }

Counter is Meter {
  fn note_step(edit self) { @steps += 1 }
}

type Deed = walk | coin | count | fight | flee | gem

type Mistake =
  | cannot_read_riches  // The restore's message names the number.
  | wraps_riches        // That only shows in a count.
  | forgets_clock
  | forgets_time_of_day
  | gains_a_minute

// Riches are `many` coins, and a day is `many` inputs. The save may also forget the gems.
data Town { mistake: Mistake, many: Int, has_fights: Bool = false, forgets_gems: Bool = false }

data Life {
  coins: Int = 0,
  gems: Int = 0,
  counted: (Int, Int) = (0, 0),
  minutes: Int = 0,
  is_fighting: Bool = false,
}

Town is Computation {
  fn start(self) -> Life { Life {} }

  fn step(self, edit life: Life, deed: Deed) {
    Meter.note_step()
    life.minutes += 1
    match deed {
      :walk => {}
      :coin => life.coins += 1
      :gem => life.gems += 1
      :count => life.counted = (life.coins, life.gems)
      :fight | :flee => life.is_fighting = @has_fights and deed == :fight
    }
  }

  fn allows_saving(self, life: Life) -> Bool { not life.is_fighting }

  fn save(self, edit life: Life) -> Life {
    if @forgets_gems { Life { ..life, gems: 0 } } else { life }
  }

  fn restore(self, saved: Life) -> Life {
    match @mistake {
      :cannot_read_riches if saved.coins >= @many => fail Problem("can't read {saved.coins}")
      :cannot_read_riches => saved
      :wraps_riches => Life { ..saved, coins: saved.coins % @many }
      :forgets_clock => Life { ..saved, minutes: 0 }
      :forgets_time_of_day => Life { ..saved, minutes: saved.minutes / @many * @many }
      :gains_a_minute => Life { ..saved, minutes: saved.minutes + 1 }
    }
  }

  fn observe(self, life: Life) -> ((Int, Int), Int) { (life.counted, life.minutes / @many) }
  fn duplicate(self, life: Life) -> Life? { life }
}

const options = Options { breadth: 0 }

fn Town.diagnose(self, script: List<Deed>) -> Diagnosis<Deed, ((Int, Int), Int)> {
  savecheck.diagnose(self, [script], [[:count]], options)
}

fn recording(size: Size, seed: Int) -> List<Deed> {
  var rng = random.new(seed)
  deeds: List<Deed> = [:coin, :coin, :coin, :coin, :walk, :count, :fight, :flee]
  List.filled_by(size, _ => deeds[rng.below(deeds.size)])
}

test "cutting takes no more steps than the check, however many inputs the failures need" {
  set_time_limit(120s)
  town = Town { mistake: each(Mistake.all), many: 40, has_fights: each(false, true) }
  script = recording(160, seed: 1)
  var checking = Counter {}, diagnosing = Counter {}
  with Meter = edit checking { _ = savecheck.check(town, [script], [[:count]], options) }
  with Meter = edit diagnosing {
    causes = town.diagnose(script).causes
    expect causes.sum(cause => cause.point_count()) > 20
    for cause in causes {
      expect savecheck.replay(town, cause.trial) == cause.difference
    }
  }

  expect diagnosing.steps - checking.steps <= checking.steps
}

test "a mistake that needs many inputs doesn't hide a later one that the same input shows"
    with Meter = Counter {} {
  town = Town { mistake: :wraps_riches, many: 40, forgets_gems: true }
  script = List.filled(50, Deed.coin) + [Deed.gem, :walk, :count]
  expect town.diagnose(script).causes is [riches, gem]
    and riches.trial.lead_in() == List.filled(40, Deed.coin)
    and gem.trial.lead_in() == [:gem]
}

// Its save fails once it has 40 coins or 40 gems.
type Trade = coin | gem | spend
data Chest {}
data Riches { coins: Int = 0, gems: Int = 0 }

Chest is Computation {
  fn start(self) -> Riches { Riches {} }

  fn step(self, edit riches: Riches, trade: Trade) {
    match trade {
      :coin => riches.coins += 1
      :gem => riches.gems += 1
      :spend => riches.coins = 0
    }
  }

  fn save(self, edit riches: Riches) -> Riches {
    if riches.coins >= 40 or riches.gems >= 40 { fail Problem("too many") }
    riches
  }

  fn restore(self, saved: Riches) -> Riches { saved }
  fn observe(self, riches: Riches) -> Int { riches.coins + riches.gems }
}

test "a failure doesn't join another script's long trial" {
  (coins, gems) = (List.filled(40, Trade.coin), List.filled(40, Trade.gem))
  spree = List.filled(20, Trade.coin) + [Trade.spend]
  expect savecheck.diagnose(Chest {}, [coins, spree + spree + gems], [], options).causes
      is [first, second]
    and first.places == [Place { script: 0, first: 40, last: 40 }]
    and first.trial.lead_in() == coins
    and second.places == [Place { script: 1, first: 82, last: 82 }]
    and second.trial.lead_in() == gems
}
