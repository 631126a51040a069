// This file is only here for its proofs, and the package's users can't import it. Its first
// two functions are generic and nothing calls them, so all that they call is proved for any
// computation, and not just for the demo's.
import ./savecheck { Computation, Options }
import ./src/meaning { is_plain }

// Replaying any failure of a report gives exactly its difference, unless it meets an observation
// that isn't equal to itself.
pub fn replay_a_failure<C: Computation>(
  computation: C,
  scripts: [List<C.Input>],
  continuations: [List<C.Input>],
  options: Options,
  which_stretch: Size,
  which_failure: Size,
) -> ProofOnly<Bool> {
  claim if is_plain(computation) { result }

  report = savecheck.check(computation, scripts, continuations, options)
  failure = report.stretches()[which_stretch].failures[which_failure]
  replayed = savecheck.replay(computation, failure.trial) catch disagreement {
    return proof_only(disagreement.first != disagreement.first)
  }

  proof_only(identical(replayed, some(failure.difference)))
}

// So does replaying any cause of a diagnosis.
pub fn replay_a_cause<C: Computation>(
  computation: C,
  scripts: [List<C.Input>],
  continuations: [List<C.Input>],
  options: Options,
  which: Size,
) -> ProofOnly<Bool> {
  claim if is_plain(computation) { result }

  cause = savecheck.diagnose(computation, scripts, continuations, options).causes[which]
  replayed = savecheck.replay(computation, cause.trial) catch disagreement {
    return proof_only(disagreement.first != disagreement.first)
  }

  proof_only(identical(replayed, some(cause.difference)))
}

// A generic proof takes every value to equal itself, so this has the claims proved with NaNs too.
data Ratio {}

Ratio is Computation {
  fn start(self) -> F64 { 1.0 }
  fn step(self, edit ratio: F64, divisor: F64) { ratio /= divisor }
  fn save(self, edit ratio: F64) -> F64 { ratio }
  fn restore(self, saved: F64) -> F64 { saved / saved }
  fn observe(self, ratio: F64) -> F64 { ratio }
  fn allows_saving(self, ratio: F64) -> Bool { ratio != 2.0 }
  fn duplicate(self, ratio: F64) -> F64? { ratio }
}

// This mustn't call the functions above, which would then be proved for floats alone.
pub fn replay_with_floats(scripts: [List<F64>], continuations: [List<F64>], options: Options) {
  for failure in savecheck.check(Ratio {}, scripts, continuations, options).failures() {
    _ = savecheck.replay(Ratio {}, failure.trial)
  }

  _ = savecheck.diagnose(Ratio {}, scripts, continuations, options)
}
