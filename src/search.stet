// The search of one script. It chooses which ways of saving to try, and gathers their stretches.

import ./buildup
import ./computations { Computation }
import ./findings { Failure, Stretch }
import ./flukes
import ./meaning
import ./probing { Prober }
import ./savings { Saving }
import ./surveys { is_with_itself }

pub data Search<C: Computation> {
  position: Size,  // Among the scripts.
  prober: Prober<C>,
  stretches: List<Stretch<C.Input, C.Observation>> = [],
}

// Whether all that it has found, or kept for later, is so.
pub spec fn Search.is_sound(self) -> Bool { @prober.is_sound() and @are_stretches_true() }

pub spec fn Search.are_stretches_true(self) -> Bool {
  every stretch in @stretches {
    stretch.script == @position and findings.is_true(@prober.computation, @prober.script, stretch)
  }
}

// Whether it's sound, and these failures can be taken as found.
pub spec fn Search.can_use(self, known: [Failure<C.Input, C.Observation>]) -> Bool {
  @is_sound() and @prober.are_true(known)
}

pub spec fn Search.has_missed_nothing(self) -> Bool {
  every point in 0..=@prober.script.size {
    if meaning.script_shows_loss(
      @prober.computation, @prober.script, point, @prober.options.repeats,
    ) {
      findings.is_covered(@stretches, point)
    }
  }
}

pub spec fn Search.still_covers(self, earlier: [Stretch<C.Input, C.Observation>]) -> Bool {
  every point: Int {
    if findings.is_covered(earlier, point) { findings.is_covered(@stretches, point) }
  }
}

// Tries each way of saving, simplest first. `known` has failures that were confirmed earlier, and
// that luck mightn't show again, so they count without being looked for.
pub fn Search.try_savings(edit self, known: [Failure<C.Input, C.Observation>]) {
  claim if (old self).can_use(known) and succeeds { @is_sound() }
  claim if (old self).can_use(known) and succeeds { @has_missed_nothing() }
  claim if (old self).can_use(known) and fails found { is_with_itself(found) }

  @add_stretches(:resume, known)
  @add_stretches(:save_and_continue, known)
  @add_stretches(:resume_repeatedly(@prober.options.repeats), known)
  @add_stretches(:save_repeatedly(@prober.options.repeats), known)
  @try_sessions(known)
  @retry_known(known, saving => saving is :resume_after(_))
  @try_autosaves(known)
  @retry_known(known, saving => saving is :resume_after_saves(_))
}

// Which earlier points are tried depends on luck too, so this search may have passed over those of
// a known failure. It still counts, unless one of them has turned out to be unsafe by itself.
fn Search.retry_known(
  edit self,
  known: [Failure<C.Input, C.Observation>],
  is_due: fn(Saving) -> Bool,
) {
  claim if (old self).can_use(known) and succeeds { @is_sound() }
  claim @still_covers(old @stretches)
  claim if (old self).can_use(known) and fails found { is_with_itself(found) }

  for trial in known.map(failure => failure.trial) {
    if is_due(trial.saving)
        and @is_safe(trial.save_point)
        and trial.saving.earlier_points().all(point => @is_safe(point)) {
      @add_stretches(trial.saving, known)
    }
  }
}

// Earlier resumes are only made at safe points, or a later save would get the blame for them.
fn Search.try_sessions(edit self, known: [Failure<C.Input, C.Observation>]) {
  claim if (old self).can_use(known) and succeeds { @is_sound() }
  claim @still_covers(old @stretches)
  claim if (old self).can_use(known) and fails found { is_with_itself(found) }

  if @safe_points().first() is some(point) { @add_stretches(:resume_after([point]), known) }

  // A fluke leaves a chain of resumes that does no harm.
  for _ in 0..flukes.tries {
    (trial, difference) =
      buildup.find(@prober.computation, @prober.script, @prober.survey, @safe_points()) else return

    // A plain resume has passed at that point already, so its difference is one that doesn't
    // repeat.
    if trial.saving != :resume { @add_stretches(trial.saving, known) }
    if not @is_safe(trial.save_point) { return }
    @prober.note_fluke(trial, difference)
  }
}

// Resumes runs that carried on from an earlier save, which is also only made at a safe point.
fn Search.try_autosaves(edit self, known: [Failure<C.Input, C.Observation>]) {
  claim if (old self).can_use(known) and succeeds { @is_sound() }
  claim @still_covers(old @stretches)
  claim if (old self).can_use(known) and fails found { is_with_itself(found) }

  if @safe_points().first() is some(point) { @add_stretches(:resume_after_saves([point]), known) }

  // An input that fails to set a dirty flag only does harm if no other has set it since the last
  // save, so each input is also tried between the nearest saves on either side. Following one up
  // takes a whole search, so only the first is.
  for point in @safe_points() {
    next = @prober.survey.allowed_after(point) else break
    if not @is_safe(next) { continue }
    saving = Saving.resume_after_saves([point])
    failure = @prober.failure_at(next, saving, known) else continue

    // The whole search comes to this point again, and mustn't depend on the same luck twice.
    @add_stretches(saving, known + [failure])
    return
  }
}

// What one save loses, repeated ones lose too, so a stretch is left out if all of its points have
// been reported already.
fn Search.add_stretches(edit self, saving: Saving, known: [Failure<C.Input, C.Observation>]) {
  claim if (old self).can_use(known) and succeeds { @is_sound() }
  claim @still_covers(old @stretches)
  claim if (old self).can_use(known) and succeeds {
    every point in 0..=@prober.script.size {
      if meaning.script_shows_damage(@prober.computation, @prober.script, point, saving) {
        findings.is_covered(@stretches, point)
      }
    }
  }

  claim if (old self).can_use(known) and fails found { is_with_itself(found) }

  by_point = @prober.failures_by_point(saving, known)
  found = findings.stretches(@position, @prober.script, @prober.survey.is_allowed, saving, by_point)
  for done, stretch in found {
    invariant if (old self).can_use(known) { @is_sound() }
    invariant every point: Int {
      if findings.is_covered(old @stretches, point)
          or ((old self).can_use(known) and findings.is_covered(found[..done], point)) {
        findings.is_covered(@stretches, point)
      }
    }

    prove every point in stretch.first..=stretch.last {
      if (old self).can_use(known) {
        stretch.failures[point - stretch.first].trial.save_point == point
      }
    }

    if stretch.failures.any(failure => @is_safe(failure.trial.save_point)) {
      @stretches.push(stretch)
      @prober.keep_forks(stretch.first, stretch.last)
    }
  }

  @prober.drop_other_forks()
}

// A point that doesn't allow saving is neither safe nor unsafe.
fn Search.is_safe(self, point: Size) -> Bool {
  @prober.survey.is_allowed[point] and not findings.covers(@stretches, point)
}

pub fn Search.safe_points(self) -> List<Size> {
  List
    .filled_by(@prober.survey.baseline.size, point => Size(point))
    .filter(point => @is_safe(point))
}
