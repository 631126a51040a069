// A tiny game for the tests, with a choice of flaws. A hit scores 1, or 5 if it was charged.
// It isn't a .tests file, since slow/mouse.stet uses it too.
import savecheck { Computation, Problem }

pub type Move = wait | charge | hit | relax | aim(Int)

pub type Flaw = flawless | forgets_charge | forgets_score | cannot_save_charge | cannot_load_charge

pub data Fighter { score: Int = 0, is_charged: Bool = false }
pub data Arena { flaw: Flaw }

pub Arena is Computation {
  fn start(self) -> Fighter { Fighter {} }

  fn step(self, edit fighter: Fighter, move: Move) {
    match move {
      :wait | :aim(_) => {}
      :charge => fighter.is_charged = true
      :hit => {
        fighter.score += if fighter.is_charged { 5 } else { 1 }
        fighter.is_charged = false
      }
      :relax => {
        if not fighter.is_charged { fail Problem("not charged") }
        fighter.is_charged = false
      }
    }
  }

  fn save(self, edit fighter: Fighter) -> Fighter {
    match @flaw {
      :forgets_charge => Fighter { ..fighter, is_charged: false }
      :forgets_score => Fighter { ..fighter, score: 0 }
      :cannot_save_charge if fighter.is_charged => fail Problem("busy")
      else => fighter
    }
  }

  fn restore(self, saved: Fighter) -> Fighter {
    if @flaw == :cannot_load_charge and saved.is_charged { fail Problem("unknown field") }
    saved
  }

  fn observe(self, fighter: Fighter) -> Int { fighter.score }
}
