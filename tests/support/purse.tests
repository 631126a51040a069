// A purse whose save forgets the coins, which only show when they're counted. It's saved to a
// memory card, which is outside the state.
import savecheck { Computation }

pub port Slots {
  has_room() -> Bool
  fill()
  empty()
  misreads() -> Bool
}

// Each save fills a slot, and saving is allowed while one is free. Restores are numbered from 1,
// and a bad one shows at once.
pub shared type Card {
  pub slots: Int = Int.max_value(),
  pub says_yes: Int = Int.max_value(),  // How often it admits to a free slot.
  pub bad_restore: Int = 0,
  pub filled: Int = 0,
  pub askings: Int = 0,
  pub restores: Int = 0,
}

pub Card is Slots {
  fn has_room(edit self) -> Bool {
    @askings += 1
    @filled < @slots and @askings <= @says_yes
  }

  fn fill(edit self) {
    if @filled == @slots { panic("saved with no free slot") }
    @filled += 1
  }

  fn empty(edit self) { @filled = 0 }

  fn misreads(edit self) -> Bool {
    @restores += 1
    @restores == @bad_restore
  }
}

pub type Errand = earn | spend | count
pub data Purse { can_duplicate: Bool, empties_slots: Bool = false }
pub data Pocket { coins: Int = 0, display: Int = 0 }

pub Purse is Computation {
  fn start(self) -> Pocket {
    if @empties_slots { Slots.empty() }
    Pocket {}
  }

  fn step(self, edit pocket: Pocket, errand: Errand) {
    match errand {
      :earn => pocket.coins += 1
      :spend => pocket.coins = 0
      :count => pocket.display = pocket.coins
    }
  }

  fn allows_saving(self, _pocket: Pocket) -> Bool { Slots.has_room() }

  fn save(self, edit pocket: Pocket) -> Int {
    Slots.fill()
    pocket.display
  }

  fn restore(self, display: Int) -> Pocket {
    Pocket { display: if Slots.misreads() { 99 } else { display } }
  }

  fn observe(self, pocket: Pocket) -> Int { pocket.display }

  fn duplicate(self, pocket: Pocket) -> Pocket? {
    if @can_duplicate { pocket } else { none }
  }
}
