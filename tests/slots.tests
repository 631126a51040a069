// Each save fills a slot, which is outside the state, and saving is allowed while one is free.
import savecheck { Computation }

port Slots {
  has_room() -> Bool
  fill()
  empty()
}

shared type Card { slots: Int, says_yes: Int = Int.max_value(), filled: Int = 0, asked: Int = 0 }

Card is Slots {
  fn has_room(edit self) -> Bool {
    @asked += 1
    @filled < @slots and @asked <= @says_yes
  }

  fn fill(edit self) {
    if @filled == @slots { panic("saved with no free slot") }
    @filled += 1
  }

  fn empty(edit self) { @filled = 0 }
}

// Its save forgets the coins, which only show when they're counted.
type Errand = earn | count
data Purse { empties_slots: Bool, can_duplicate: Bool = false }
data Pocket { coins: Int = 0, display: Int = 0 }

Purse is Computation {
  fn start(self) -> Pocket {
    if @empties_slots { Slots.empty() }
    Pocket {}
  }

  fn step(self, edit pocket: Pocket, errand: Errand) {
    if errand == :earn { pocket.coins += 1 } else { pocket.display = pocket.coins }
  }

  fn allows_saving(self, _pocket: Pocket) -> Bool { Slots.has_room() }

  fn save(self, edit pocket: Pocket) -> Int {
    Slots.fill()
    pocket.display
  }

  fn restore(self, display: Int) -> Pocket { Pocket { display } }
  fn observe(self, pocket: Pocket) -> Int { pocket.display }

  fn duplicate(self, pocket: Pocket) -> Pocket? {
    if @can_duplicate { pocket } else { none }
  }
}

const scripts: List<List<Errand>> = [[:earn, :count]]

// The last always has a free slot, but only says so three times.
fn card_that_runs_out(which: Int) -> Card {
  slots = [1, 3, 10, 100].get(which) else return Card { slots: Int.max_value(), says_yes: 3 }
  Card { slots }
}

test "running out of slots isn't an all-clear" {
  purse = Purse { empties_slots: false, can_duplicate: each(false, true) }
  which = each(0..5)
  with Slots = card_that_runs_out(which) {
    expect "{savecheck.check(purse, scripts)}" == """
      Two uninterrupted runs disagree on whether saving is allowed at the start, so no save point is blamed.
        first:  allowed
        second: not allowed
      """
  }

  with Slots = card_that_runs_out(which) {
    diagnosis = savecheck.diagnose(purse, scripts)
    expect diagnosis.report is :nondeterministic(_) and diagnosis.causes.is_empty()
  }
}

test "slots that each start empties don't get in the way" {
  purse = Purse { empties_slots: true, can_duplicate: each(false, true) }
  with Slots = Card { slots: each(1, 3) } {
    expect savecheck.check(purse, scripts).stretches() is [stretch]
      and (stretch.saving, stretch.first, stretch.last) == (:resume, 1, 2)
  }
}
