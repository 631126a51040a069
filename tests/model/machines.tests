// Small random machines that are made of tables, for the slow models to read.
import random
import savecheck { Computation, Problem }

pub const input_count = 3
pub const place_count = 4
const wear_count = 5

pub type Key = Int where 0 <= it < input_count
pub type Script = List<Key> where it.size <= 10
pub type Scripts = List<Script> where 1 <= it.size <= 3

// What a run shows depends only on its place. Its wear can't be seen, but changes what a later save
// or restore does, so some damage takes several sessions.
pub data State { place: Int, wear: Int }

pub data Place {
  next: List<Int>,  // For each input.
  refuses: Int,     // An input, or a larger number for none.
  shows: Int,
  wears_to: List<Int>,  // What a step from here turns each amount of wear into.
}

// What happens to one state. With none, the save or the restore fails.
pub data Handling { saves_as: State?, left_as: State, restores_as: State? }

pub data Machine {
  places: List<Place>,
  handling: Map<State, Handling>,
  can_duplicate: Bool = false,
  forbidden: List<State> = [],
}

pub Machine is Computation {
  fn start(self) -> State { State { place: 0, wear: 0 } }

  fn step(self, edit state: State, input: Int) {
    place = @places[state.place]
    state = State { place: place.next[input], wear: place.wears_to[state.wear] }
    if place.refuses == input { fail Problem("no") }
  }

  fn allows_saving(self, state: State) -> Bool { not @forbidden.has(state) }

  fn save(self, edit state: State) -> State {
    if @forbidden.has(state) { panic("saved where it isn't allowed") }
    handling = @handling[state]
    state = handling.left_as
    handling.saves_as else fail Problem("can't save")
  }

  fn restore(self, saved: State) -> State {
    @handling[saved].restores_as else fail Problem("can't restore")
  }

  fn observe(self, state: State) -> Int { @places[state.place].shows }
  fn duplicate(self, state: State) -> State? {
    if @can_duplicate { state } else { none }
  }
}

pub fn random_machine(edit rng: random.Rng) -> Machine {
  // Nothing goes wrong until there's this much wear, which comes from saves or else from restores.
  safe_wear = rng.below(wear_count)
  saves_wear = rng.chance(0.25)
  var handling = Map<State, Handling>()
  for place in 0..place_count {
    for wear in 0..wear_count {
      state = State { place, wear }
      worn = State { place, wear: min(wear + 1, wear_count - 1) }
      (left, back) = if saves_wear { (worn, state) } else { (state, worn) }
      risk = if wear < safe_wear { 0.0 } else { 0.15 }
      handling[state] = Handling {
        saves_as: if rng.chance(risk / 2.0) { none } else { mishandle(edit rng, state, risk) },
        left_as: mishandle(edit rng, left, risk),
        restores_as: if rng.chance(risk / 2.0) { none } else { mishandle(edit rng, back, risk) },
      }
    }
  }

  places = List.filled_by(place_count, _ => Place {
    next: List.filled_by(input_count, _ => rng.below(place_count)),
    refuses: rng.below(5 * input_count),
    shows: rng.below(2),
    wears_to: List.filled_by(wear_count, wear => {
      if wear > 0 and rng.chance(0.25) { rng.below(wear_count) } else { wear }
    }),
  })

  Machine { places, handling }
}

// Saving is forbidden in some places, and with some amounts of wear, so that a run that has been
// saved or resumed may answer differently.
pub fn strict_machine(edit rng: random.Rng) -> Machine {
  var machine = random_machine(edit rng)
  for place in 0..place_count {
    odds = if rng.chance(0.3) { 0.9 } else { 0.1 }
    for wear in 0..wear_count {
      if rng.chance(odds) { machine.forbidden.push(State { place, wear }) }
    }
  }

  machine
}

fn mishandle(edit rng: random.Rng, state: State, risk: F64) -> State {
  if rng.chance(risk) { State { ..state, place: rng.below(place_count) } } else { state }
}
