// Damage that takes several particular inputs to show.
import savecheck { Computation }

pub type Action = wait | pay | turn | pull | refund

// Pulling the handle shows the credit, but only after enough turns. The save leaves out the credit.
pub data Vault { turns_needed: Int }
pub data Works { credit: Int = 0, turns: Int = 0, shown: Int = 0 }

pub Vault is Computation {
  fn start(self) -> Works { Works {} }

  fn step(self, edit works: Works, action: Action) {
    match action {
      :wait => {}
      :pay => works.credit += 1
      :turn => works.turns += 1
      :pull => if works.turns >= @turns_needed { works.shown = works.credit }
      :refund => works.credit = 0
    }
  }

  fn save(self, edit works: Works) -> Works { Works { ..works, credit: 0 } }
  fn restore(self, saved: Works) -> Works { saved }
  fn observe(self, works: Works) -> Int { works.shown }
}
