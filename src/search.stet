// Looks for a failure at each point of each script.

import ./buildup
import ./computations { Computation }
import ./continuations
import ./controls { Disagreement, is_with_itself }
import ./findings { Failure, Stretch }
import ./flukes { extra_effort }
import ./forks { Fork }
import ./meaning { is_plain }
import ./options { Count, Options }
import ./probing { Prober }
import ./reports { Report }
import ./savings { Saving }

// A check that's over, with the runs that it keeps in order to notice an outside change.
pub type Checked<C: Computation> {
  pub report: Report<C.Input, C.Observation>,
  ends: List<Fork<C>>,
  searches: List<Search<C>>,
}

// Whether its report's failures are real, and all that it has kept is what those runs show.
pub spec fn Checked.is_sound(self, computation: C) -> Bool {
  is_plain(computation)
    and (every stretch in @report.stretches() { findings.is_real(computation, stretch) })
    and (every fork in @ends { fork.is_true(computation) })
    and every search in @searches {
      identical(search.prober.computation, computation) and search.is_sound()
    }
}

pub fn check<C: Computation>(
  computation: C,
  scripts: [List<C.Input>],
  given: [List<C.Input>],
  options: Options,
) -> Checked<C> fails Disagreement<C.Input, C.Observation> {
  claim if is_plain(computation) and succeeds {
    every stretch in result.report.stretches() {
      stretch.script < scripts.size
        and findings.is_true(computation, scripts[stretch.script], stretch)
    }
  }

  claim if is_plain(computation) and succeeds {
    every position, script in scripts {
      every point in 0..=script.size {
        if meaning.script_shows_loss(computation, script, point, options.repeats) {
          any stretch in result.report.stretches() {
            stretch.script == position and stretch.first <= point <= stretch.last
          }
        }
      }
    }
  }

  claim if is_plain(computation) and succeeds { result.is_sound(computation) }
  claim if succeeds { result.report is not :nondeterministic(_) }
  claim if is_plain(computation) and fails found { is_with_itself(found) }

  var searches = prepare(computation, scripts, given, options)
  ends = forks_at_ends(computation, searches)
  for done, edit search in searches {
    invariant searches.size == scripts.size and every position, each in searches {
      each.position == position
        and identical(each.prober.script[..], scripts[position])
        and identical(each.prober.computation, computation)
        and each.prober.options == options
        and if is_plain(computation) {
          each.is_sound() and (position >= done or each.has_missed_nothing())
        }
    }

    search.run()
  }

  checked = Checked { report: report_of(searches), ends, searches }
  checked.rerun(computation)
  checked
}

// Returns a search for each script, which hasn't been run yet.
fn prepare<C: Computation>(
  computation: C,
  scripts: [List<C.Input>],
  given: [List<C.Input>],
  options: Options,
) -> List<Search<C>> fails Disagreement<C.Input, C.Observation> {
  from computation
  claim if succeeds {
    result.size == scripts.size and every position, each in result {
      each.position == position
        and identical(each.prober.script[..], scripts[position])
        and identical(each.prober.computation, computation)
        and each.prober.options == options
        and if is_plain(computation) { each.is_sound() }
    }
  }

  claim if is_plain(computation) and fails found { is_with_itself(found) }

  batches = continuations.for_each_script(scripts, given, options)
  var searches = List<Search<C>>()
  for position, script in scripts {
    prober = probing.begin(computation, script, batches[position], options)
    searches.push(Search { position, prober })
  }

  if not searches.any(search => search.prober.survey.is_allowed.has(true)) {
    panic("no point allows saving, in any script, so nothing would be checked")
  }

  searches
}

// Runs that agree when they're made together may still depend on a slow clock, or on something that
// the search left behind. The scripts come last, since a fork isn't observed on its way there.
pub fn Checked.rerun(self, computation: C) fails Disagreement<C.Input, C.Observation> {
  claim if @is_sound(computation) and fails found { is_with_itself(found) }

  for fork in @ends { fork.rerun(computation) }
  for search in @searches {
    for fork in search.prober.reported_forks { fork.rerun(computation) }
  }

  for search in @searches {
    search.prober.survey.rerun(computation, search.prober.script)
  }
}

// Whether a script's interrupted runs have been seen to vary.
pub fn Checked.has_varied(self, script: Size) -> Bool { @searches[script].prober.has_varied }

// The number of replays that a script's failures and causes have to repeat in, to be steady.
pub fn Checked.replays_due(self, script: Size) -> Count { @searches[script].prober.replays_due() }

// The nearest earlier point of a script that allows saving.
pub fn Checked.allowed_before(self, script: Size, point: Size) -> Size? {
  @searches[script].prober.survey.allowed_before(point)
}

// Goes on with the check, as if it had seen these scripts' interrupted runs vary.
pub fn Checked.note_variation(edit self, computation: C, scripts: [Size])
    fails Disagreement<C.Input, C.Observation> {
  claim if (old self).is_sound(computation) and succeeds { @is_sound(computation) }
  claim if succeeds { @report is not :nondeterministic(_) }
  claim if (old self).is_sound(computation) and fails found { is_with_itself(found) }

  for edit search in @searches {
    if search.prober.has_varied or not scripts.has(search.position) { continue }
    search.prober.has_varied = true
    search.look_harder()
  }

  @report = report_of(@searches)
  @rerun(computation)
}

fn report_of<C: Computation>(searches: [Search<C>]) -> Report<C.Input, C.Observation> {
  claim identical(result.stretches(), searches.flat_map(search => search.stretches))
  claim result is not :nondeterministic(_)

  stretches = searches.flat_map(search => search.stretches)
  if not stretches.is_empty() { return :unsafe(stretches) }
  for search in searches {
    if search.prober.last_fluke is some((trial, difference)) {
      return :inconclusive(trial, difference)
    }
  }

  :safe
}

// Runs every continuation from each script's first and last points. All have the same first one,
// so the continuations that they share are only run from there once.
fn forks_at_ends<C: Computation>(computation: C, searches: [Search<C>]) -> List<Fork<C>> {
  spec is_ready = every each in searches {
    identical(each.prober.computation, computation) and each.prober.is_sound()
  }

  claim if is_ready and succeeds {
    every fork in result { fork.is_true(computation) }
  }

  claim if is_ready and fails found { is_with_itself(found) }

  var ends = List<Fork<C>>()
  for position, search in searches {
    Prober { script, survey, batches, .. } = search.prober
    points: List<Size> = if script.is_empty() { [0] } else { [0, script.size] }
    for point in points {
      for batch in batches {
        if batch.is_shared and point == 0 and position > 0 { continue }
        ends.push(forks.make(computation, script, survey.baseline, point, batch.continuations))
      }
    }
  }

  ends
}

// The search of one script.
type Search<C: Computation> {
  position: Size,
  prober: Prober<C>,
  stretches: List<Stretch<C.Input, C.Observation>> = [],
}

// Whether all that it has found, or kept for later, is so.
spec fn Search.is_sound(self) -> Bool { @prober.is_sound() and @are_stretches_true() }

spec fn Search.are_stretches_true(self) -> Bool {
  every stretch in @stretches {
    stretch.script == @position and findings.is_true(@prober.computation, @prober.script, stretch)
  }
}

// Whether it's sound, and these failures can be taken as found.
spec fn Search.can_use(self, known: [Failure<C.Input, C.Observation>]) -> Bool {
  @is_sound() and @prober.are_true(known)
}

spec fn Search.has_missed_nothing(self) -> Bool {
  every point in 0..=@prober.script.size {
    if meaning.script_shows_loss(
      @prober.computation, @prober.script, point, @prober.options.repeats,
    ) {
      findings.is_covered(@stretches, point)
    }
  }
}

spec fn Search.still_covers(self, earlier: [Stretch<C.Input, C.Observation>]) -> Bool {
  every point: Int {
    if findings.is_covered(earlier, point) { findings.is_covered(@stretches, point) }
  }
}

fn Search.run(edit self) {
  claim if (old self).is_sound() and succeeds { @is_sound() }
  claim if (old self).is_sound() and succeeds { @has_missed_nothing() }
  claim if (old self).is_sound() and fails found { is_with_itself(found) }

  @try_savings(known: [])
  if @prober.has_varied { @look_harder() }
}

// Each search makes its stretches anew, from what it finds and what the last one reported. So
// scraps join up, and a point that turns out to be unsafe in a simple way isn't blamed on another.
fn Search.look_harder(edit self) {
  claim if (old self).is_sound() and succeeds { @is_sound() }
  claim if (old self).is_sound() and (old self).has_missed_nothing() and succeeds {
    @has_missed_nothing()
  }

  claim if (old self).is_sound() and fails found { is_with_itself(found) }

  for _ in 0..extra_effort {
    invariant if (old self).is_sound() { @is_sound() }
    invariant if (old self).is_sound() and (old self).has_missed_nothing() { @has_missed_nothing() }

    if @is_never_safe_to_resume() { break }
    known = @stretches.flat_map(stretch => stretch.failures)
    @stretches = []
    @try_savings(known)
  }

  @confirm_steadiness()
}

// A failure's first few replays may all have agreed by luck.
fn Search.confirm_steadiness(edit self) {
  claim if (old self).is_sound() and succeeds { identical(self, old self) }
  claim if (old self).is_sound() and fails found { is_with_itself(found) }

  for index in 0..@stretches.size {
    invariant if (old self).is_sound() { identical(self, old self) }

    for at in 0..@stretches[index].failures.size {
      failure = @stretches[index].failures[at]
      if failure.is_steady and not @prober.is_still_steady(failure) {
        @stretches[index].failures[at].is_steady = false
      }
    }
  }
}

// If so, no more searching can change the stretches.
fn Search.is_never_safe_to_resume(self) -> Bool {
  @safe_points().is_empty() and @stretches.all(stretch => stretch.saving == :resume)
}

// Tries each way of saving, simplest first. `known` has failures that were confirmed earlier, and
// that luck mightn't show again, so they count without being looked for.
fn Search.try_savings(edit self, known: [Failure<C.Input, C.Observation>]) {
  claim if (old self).can_use(known) and succeeds { @is_sound() }
  claim if (old self).can_use(known) and succeeds { @has_missed_nothing() }
  claim if (old self).can_use(known) and fails found { is_with_itself(found) }

  @add_stretches(:resume, known)
  @add_stretches(:save_and_continue, known)
  @add_stretches(:resume_repeatedly(@prober.options.repeats), known)
  @add_stretches(:save_repeatedly(@prober.options.repeats), known)
  @try_sessions(known)
  @retry_known(known, saving => saving is :resume_after(_))
  @try_autosaves(known)
  @retry_known(known, saving => saving is :resume_after_saves(_))
}

// Which earlier points are tried depends on luck too, so this search may have passed over those of
// a known failure. It still counts, unless one of them has turned out to be unsafe by itself.
fn Search.retry_known(
  edit self,
  known: [Failure<C.Input, C.Observation>],
  is_due: fn(Saving) -> Bool,
) {
  claim if (old self).can_use(known) and succeeds { @is_sound() }
  claim @still_covers(old @stretches)
  claim if (old self).can_use(known) and fails found { is_with_itself(found) }

  for trial in known.map(failure => failure.trial) {
    if is_due(trial.saving)
        and @is_safe(trial.save_point)
        and trial.saving.earlier_points().all(point => @is_safe(point)) {
      @add_stretches(trial.saving, known)
    }
  }
}

// Earlier resumes are only made at safe points, or a later save would get the blame for them.
fn Search.try_sessions(edit self, known: [Failure<C.Input, C.Observation>]) {
  claim if (old self).can_use(known) and succeeds { @is_sound() }
  claim @still_covers(old @stretches)
  claim if (old self).can_use(known) and fails found { is_with_itself(found) }

  if @safe_points().first() is some(point) { @add_stretches(:resume_after([point]), known) }

  // A fluke leaves a chain of resumes that does no harm.
  for _ in 0..flukes.tries {
    (trial, difference) =
      buildup.find(@prober.computation, @prober.script, @prober.survey, @safe_points()) else return

    // A plain resume has passed at that point already, so its difference is one that doesn't
    // repeat.
    if trial.saving != :resume { @add_stretches(trial.saving, known) }
    if not @is_safe(trial.save_point) { return }
    @prober.note_fluke(trial, difference)
  }
}

// Resumes runs that carried on from an earlier save, which is also only made at a safe point.
fn Search.try_autosaves(edit self, known: [Failure<C.Input, C.Observation>]) {
  claim if (old self).can_use(known) and succeeds { @is_sound() }
  claim @still_covers(old @stretches)
  claim if (old self).can_use(known) and fails found { is_with_itself(found) }

  if @safe_points().first() is some(point) { @add_stretches(:resume_after_saves([point]), known) }

  // An input that fails to set a dirty flag only does harm if no other has set it since the last
  // save, so each input is also tried between the nearest saves on either side. Following one up
  // takes a whole search, so only the first is.
  for point in @safe_points() {
    next = @prober.survey.allowed_after(point) else break
    if not @is_safe(next) { continue }
    saving = Saving.resume_after_saves([point])
    failure = @prober.failure_at(next, saving, known) else continue

    // The whole search comes to this point again, and mustn't depend on the same luck twice.
    @add_stretches(saving, known + [failure])
    return
  }
}

// What one save loses, repeated ones lose too, so a stretch is left out if all of its points have
// been reported already.
fn Search.add_stretches(edit self, saving: Saving, known: [Failure<C.Input, C.Observation>]) {
  claim if (old self).can_use(known) and succeeds { @is_sound() }
  claim @still_covers(old @stretches)
  claim if (old self).can_use(known) and succeeds {
    every point in 0..=@prober.script.size {
      if meaning.script_shows_damage(@prober.computation, @prober.script, point, saving) {
        findings.is_covered(@stretches, point)
      }
    }
  }

  claim if (old self).can_use(known) and fails found { is_with_itself(found) }

  by_point = @prober.failures_by_point(saving, known)
  found = findings.stretches(@position, @prober.script, @prober.survey.is_allowed, saving, by_point)
  for done, stretch in found {
    invariant if (old self).can_use(known) { @is_sound() }
    invariant every point: Int {
      if findings.is_covered(old @stretches, point)
          or ((old self).can_use(known) and findings.is_covered(found[..done], point)) {
        findings.is_covered(@stretches, point)
      }
    }

    prove every point in stretch.first..=stretch.last {
      if (old self).can_use(known) {
        stretch.failures[point - stretch.first].trial.save_point == point
      }
    }

    if stretch.failures.any(failure => @is_safe(failure.trial.save_point)) {
      @stretches.push(stretch)
      @prober.keep_forks(stretch.first, stretch.last)
    }
  }

  @prober.drop_other_forks()
}

// A point that doesn't allow saving is neither safe nor unsafe.
fn Search.is_safe(self, point: Size) -> Bool {
  @prober.survey.is_allowed[point] and not findings.covers(@stretches, point)
}

fn Search.safe_points(self) -> List<Size> {
  List
    .filled_by(@prober.survey.baseline.size, point => Size(point))
    .filter(point => @is_safe(point))
}
