import ./savings { Repeats }

pub type Count = Size where it >= 1

// How hard to look.
pub data Options {
  // The size of each group of continuations that's made up: all the sequences of one short length,
  // single inputs that are held, and random mixes. With 0, none are made up.
  breadth: Size = 64,

  // The number of inputs in a held or a random continuation.
  depth: Count = 16,

  // Decides the random continuations. The same seed gives the same ones.
  seed: Int = 0,

  // How many saves in a row are made to check repeated saving.
  repeats: Repeats = 3,

  // How often a difference is replayed, each time beside a new uninterrupted run, before it's
  // blamed on saving.
  confirmations: Count = 8,
}
