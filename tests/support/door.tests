// A door whose save may forget the key. Something outside can change what one of its runs shows,
// or whether it allows saving, after just one list of inputs. Nothing before or after that gives
// the change away.
import random
import savecheck { Computation }

// Saving isn't allowed just after a lean.
pub type Act = take_key | drop_key | turn | lean

// Both questions are about a run that has taken these inputs.
pub port World {
  note_save()
  alters_view(inputs: [Act]) -> Bool
  alters_answer(inputs: [Act]) -> Bool  // This is only asked of an uninterrupted run.
}

// A lasting change comes with a save. Saves and askings are numbered from 1.
pub shared type Change {
  pub view_after: List<Act>? = none,
  pub answer_after: List<Act>? = none,
  pub from_save: Int = 1,
  pub odd_asking: Int = 0,  // It gets the opposite answer, just that once.
  pub saves: Int = 0,
  pub askings: Int = 0,
}

pub Change is World {
  fn note_save(edit self) { @saves += 1 }

  fn alters_view(self, inputs: [Act]) -> Bool {
    @saves >= @from_save and @view_after is some(altered) and altered == inputs
  }

  fn alters_answer(edit self, inputs: [Act]) -> Bool {
    @askings += 1
    @askings == @odd_asking
      or (@saves >= @from_save and @answer_after is some(altered) and altered == inputs)
  }
}

// A turn of the handle shows whether there's a key, or only every second turn if it's stiff.
pub data Door { forgets_key: Bool, can_duplicate: Bool = false, is_stiff: Bool = false }

pub data Visit {
  inputs: List<Act> = [],
  has_key: Bool = false,
  is_open: Bool = false,
  was_saved: Bool = false,
}

pub Door is Computation {
  fn start(self) -> Visit { Visit {} }

  fn step(self, edit visit: Visit, act: Act) {
    visit.inputs.push(act)
    match act {
      :take_key | :drop_key => visit.has_key = act == :take_key
      :turn => if not @is_stiff or visit.inputs.count(each => each == :turn) % 2 == 0 {
        visit.is_open = visit.has_key
      }
      :lean => {}
    }
  }

  fn allows_saving(self, visit: Visit) -> Bool {
    (visit.inputs.last() != :lean) != (not visit.was_saved and World.alters_answer(visit.inputs))
  }

  fn save(self, edit visit: Visit) -> Visit {
    World.note_save()
    visit.was_saved = true
    Visit { ..visit, has_key: visit.has_key and not @forgets_key }
  }

  fn restore(self, saved: Visit) -> Visit { saved }

  fn observe(self, visit: Visit) -> (Bool, Bool) {
    (visit.is_open, World.alters_view(visit.inputs))
  }

  fn duplicate(self, visit: Visit) -> Visit? {
    if @can_duplicate { visit } else { none }
  }
}

pub type Script = List<Act>

// One to three short scripts of these acts.
pub fn random_scripts(edit rng: random.Rng, acts: [Act]) -> List<Script> {
  List.filled_by(1 + rng.below(3), _ => {
    List.filled_by(rng.below(5), _ => acts[rng.below(acts.size)])
  })
}

// The first of so many saves, the last or any other.
pub fn some_save(edit rng: random.Rng, saves: Int) -> Int {
  [1, 1 + rng.below(saves), saves][rng.below(3)]
}
