// What the user provides.

// A stateful computation, and its way of saving. `self` holds whatever stays the same from one run
// to the next, such as a seed or a level's layout.
pub trait Computation {
  type State: Owned
  type Input: Owned + Copy + Equal
  type Observation: Owned + Copy + Equal

  // This mustn't become Equal: without that, no code here can take two saves that look different
  // for lost state.
  type Saved: Owned

  // Returns the state before any input. If part of the state is kept behind a port, reset it here.
  start(self) -> Self.State

  // Applies one input. It may refuse the input by failing, and the run then goes on to the next.
  step(self, edit state: Self.State, input: Self.Input) fails Problem

  // It may change the state, as a save that flushes a buffer or clears a dirty flag does.
  save(self, edit state: Self.State) -> Self.Saved fails Problem

  restore(self, saved: Self.Saved) -> Self.State fails Problem

  // Returns what someone could see of the state. It's the only way that states are compared.
  observe(self, state: Self.State) -> Self.Observation

  // Optional: whether the state may be saved. `save` is never called on one that mayn't. Like
  // `observe`, it mustn't change anything.
  allows_saving(self, _state: Self.State) -> Bool { true }

  // Optional, and much faster on long scripts: return the state, and a point's continuations start
  // from copies of it, and not from the start. Leave it out if any state is behind a port.
  duplicate(self, _state: Self.State) -> Self.State? { none }
}

// Why a step, a save or a restore failed.
pub data Problem { message: Text }

// Wraps a message or another failure, as in `catch e { fail Problem(e) }`.
pub fn Problem.new(reason: any Shown) -> Problem { Problem { message: "{reason}" } }

Problem is Shown {
  fn text(self) -> Text { @message }
}
