pub type Count = Size where it >= 1

// How hard to look.
pub data Options {
  // How often a difference is replayed, each time beside a new uninterrupted run, before it's
  // blamed on saving.
  confirmations: Count = 8,
}
