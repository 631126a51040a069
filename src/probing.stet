// Looks for a failure at each point of one script, for one way of saving at a time.

import ./computations { Computation }
import ./confirming { Suspect }
import ./continuations { Batch }
import ./findings { Failure }
import ./flukes { Flukes, extra_effort }
import ./forks { Fork }
import ./interruptions { Shortcut }
import ./meaning { is_plain }
import ./options { Count, Options }
import ./runs { Difference, Outcome }
import ./savings { Saving }
import ./shrinking
import ./surveys { Disagreement, Survey, is_with_itself }
import ./trials { Trial, plan_of }

// Makes one script's trials, and keeps what they show besides failures.
pub type Prober<C: Computation> {
  pub readonly computation: read C,
  pub readonly options: Options,
  pub readonly script: Frozen<List<C.Input>>,
  pub readonly survey: Survey<C>,
  pub readonly batches: List<Batch<C.Input>>,

  // The uninterrupted runs of failures that leave the script. Each waits under its save point until
  // it's known whether its stretch is reported, and a shorter failure there takes its place.
  pending_forks: Map<Size, Fork<C>> = Map(),
  pub readonly reported_forks: List<Fork<C>> = [],

  flukes: Flukes = Flukes.new(),
  pub readonly last_fluke: (Trial<C.Input>, Difference<C.Observation>)? = none,

  // Whether interrupted runs have been seen to vary, so that finding nothing may just be luck.
  pub has_varied: Bool = false,
}

// These mustn't become claims on the type. Users would then have to prove them for their own
// computations, which can't be done for one that has effects.
pub spec fn Prober.is_ready(self) -> Bool {
  is_plain(@computation) and @survey.is_true(@computation, @script)
}

// Whether it's ready, and all that it has kept is what its runs show.
pub spec fn Prober.is_sound(self) -> Bool { @is_ready() and @are_forks_true() }

pub spec fn Prober.are_forks_true(self) -> Bool {
  (every _, fork in @pending_forks { fork.is_true(@computation) })
    and every fork in @reported_forks { fork.is_true(@computation) }
}

// Whether each of these is a real and steady failure of its script.
pub spec fn Prober.are_true(self, failures: [Failure<C.Input, C.Observation>]) -> Bool {
  every failure in failures {
    findings.is_finding(
      @computation, @script, failure.trial.save_point, failure.trial.saving, failure,
    )
  }
}

pub fn begin<C: Computation>(
  computation: C,
  script: [C.Input],
  take batches: List<Batch<C.Input>>,
  options: Options,
) -> Prober<C> fails Disagreement<C.Input, C.Observation> {
  from computation
  claim if succeeds {
    identical(result.computation, computation)
      and identical(result.script[..], script)
      and result.options == options
  }

  claim if is_plain(computation) and succeeds { result.is_sound() }
  claim if is_plain(computation) and fails found { is_with_itself(found) }

  survey = surveys.make(computation, script)
  Prober { computation, options, script: Frozen.of(copy script), survey, batches }
}

// Returns each point's failure, if it has one. A point that has one among the `known` failures
// isn't searched again.
//
// What shows the damage at one point is tried at the points beside it too. Otherwise a stretch
// would end where its damage gets hard to find, and the wrong input would be named.
pub fn Prober.failures_by_point(
  edit self,
  saving: Saving,
  known: [Failure<C.Input, C.Observation>],
) -> List<Failure<C.Input, C.Observation>?> {
  spec is_ready = (old self).is_sound() and (old self).are_true(known)
  claim if is_ready and succeeds {
    @is_sound() and result.size == @script.size + 1 and @are_findings(result, saving)
  }

  claim if is_ready and fails found { is_with_itself(found) }

  var by_point = List<Failure<C.Input, C.Observation>?>()
  for point in 0..=@script.size {
    is_tried = point >= saving.first_point() and @survey.is_allowed[point]
    by_point.push(if is_tried { @failure_at(point, saving, known) } else { none })
  }

  for point in 0..@script.size {
    if by_point[point] is some(before)
        and @survey.allowed_after(point) is some(next)
        and by_point[next] is none {
      by_point[next] = @failure_after(before.trial.continuation(), point, next, saving)
    }
  }

  for point in reverse saving.first_point()..@script.size {
    invariant if is_ready { @is_sound() and @are_findings(by_point, saving) }

    if @survey.is_allowed[point]
        and by_point[point] is none
        and @survey.allowed_after(point) is some(next)
        and by_point[next] is some(after) {
      by_point[point] = @failure_before(after.trial, point)
    }
  }

  by_point
}

pub spec fn Prober.are_findings(
  self,
  by_point: [Failure<C.Input, C.Observation>?],
  saving: Saving,
) -> Bool {
  every point, found in by_point {
    findings.is_finding(@computation, @script, point, saving, found)
  }
}

// Tries the rest of the script, and then each continuation, unless the failure is already known.
pub fn Prober.failure_at(
  edit self,
  point: Size,
  saving: Saving,
  known: [Failure<C.Input, C.Observation>],
) -> Failure<C.Input, C.Observation>? {
  require @survey.is_allowed[point]
  spec is_ready = (old self).is_sound() and (old self).are_true(known)
  claim if is_ready and succeeds {
    @is_sound() and findings.is_finding(@computation, @script, point, saving, result)
  }

  claim if is_ready and fails found { is_with_itself(found) }

  for failure in known {
    if failure.trial.save_point == point and failure.trial.saving == saving { return failure }
  }

  scripted = trials.along(@script, point, saving)
  proof if (old self).is_sound() {
    meaning.history_from(@computation, plan_of(scripted), @script, @survey.baseline)
  }

  for tried in 0..flukes.tries {
    invariant if (old self).is_sound() { tried == 0 }

    suspect = @compare(scripted, @survey.baseline[point..]) else break
    if @confirm(suspect) is some(failure) { return failure }
  }

  shortcut = interruptions.shortcut_to(@computation, scripted, @survey)
  for batch in copy @batches {
    for continuation in batch.continuations {
      failure = @failure_of(trials.continued_by(scripted, continuation), shortcut) else continue
      return @shorten(failure, shortcut)
    }
  }

  none
}

// Tries the continuation that failed at an earlier point. If that began by following the script,
// then what's left of it is tried too, since it may only work at just the right moment.
fn Prober.failure_after(
  edit self,
  continuation: [C.Input],
  earlier: Size,
  point: Size,
  saving: Saving,
) -> Failure<C.Input, C.Observation>? {
  require @survey.is_allowed[point]
  claim if (old self).is_sound() and succeeds { @is_sound() }
  claim if (old self).is_sound() and succeeds and result is not none {
    findings.is_finding(@computation, @script, point, saving, result)
  }

  claim if (old self).is_sound() and fails found { is_with_itself(found) }

  scripted = trials.along(@script, point, saving)
  if @failure_of(trials.continued_by(scripted, continuation)) is some(failure) { return failure }
  if not continuation.starts_with(@script[earlier..point]) { return none }
  @failure_of(trials.continued_by(scripted, continuation[point - earlier..]))
}

// Tries a failure's run with its save at an earlier point. The inputs in between may cover up the
// damage, so the continuation is tried without them too.
fn Prober.failure_before(
  edit self,
  later: Trial<C.Input>,
  point: Size,
) -> Failure<C.Input, C.Observation>? {
  sooner = trials.saved_sooner(later, later.save_point - point)
  @failure_of(sooner) else @failure_of(trials.continued_by(sooner, later.continuation()))
}

// Makes a trial that leaves the script, and confirms any difference.
fn Prober.failure_of(
  edit self,
  trial: Trial<C.Input>,
  shortcut: Shortcut<C> = Shortcut {},
) -> Failure<C.Input, C.Observation>? {
  spec can_try = (old self).can_try(trial, shortcut)
  claim if can_try and succeeds { @is_sound() }
  claim if can_try and succeeds and result is some(failure) { @is_failure_like(failure, trial) }
  claim if can_try and fails found { is_with_itself(found) }

  for tried in 0..flukes.tries {
    invariant if can_try { tried == 0 and @can_try(trial, shortcut) }

    // A second try is from the start, since the fluke may be in the shortcut's state.
    suspect = try if tried == 0 { @attempt(trial, shortcut) } else { @attempt(trial, Shortcut {}) }
    if @confirm(suspect) is some(failure) { return failure }
  }

  none
}

// Whether it's a real failure, with the same interruption as the trial.
spec fn Prober.is_failure_like(
  self,
  failure: Failure<C.Input, C.Observation>,
  trial: Trial<C.Input>,
) -> Bool {
  meaning.first_differs_at_end(@computation, plan_of(failure.trial), failure.difference)
    and failure.is_steady
    and saves_alike(failure.trial, trial)
}

// Whether two trials are interrupted in the same way, after the same inputs.
spec fn saves_alike<Input: Owned + Copy>(a: Trial<Input>, b: Trial<Input>) -> Bool {
  identical(a.lead_in(), b.lead_in()) and a.saving == b.saving
}

// Drops the inputs that the continuation doesn't need, so that its length says how long the damage
// hides, and not how long a random mix wandered.
fn Prober.shorten(
  edit self,
  failure: Failure<C.Input, C.Observation>,
  shortcut: Shortcut<C>,
) -> Failure<C.Input, C.Observation> {
  spec can_try = (old self).can_try(failure.trial, shortcut)
    and (old self).is_failure_like(failure, failure.trial)
  claim if can_try and succeeds { @is_sound() and @is_failure_like(result, failure.trial) }
  claim if can_try and fails found { is_with_itself(found) }

  var shortest = failure
  _ = shrinking.shrink(failure.trial.continuation(), inputs => {
    invariant if can_try {
      @can_try(failure.trial, shortcut) and @is_failure_like(shortest, failure.trial)
    }

    shortest = @failure_of(trials.continued_by(failure.trial, inputs), shortcut) else return false
    true
  })

  shortest
}

spec fn Prober.can_try(self, trial: Trial<C.Input>, shortcut: Shortcut<C>) -> Bool {
  @is_sound() and findings.is_on(trial, @script) and shortcut.fits(@computation, trial)
}

// Makes both runs of a trial that leaves the script.
fn Prober.attempt(self, trial: Trial<C.Input>, shortcut: Shortcut<C>) -> Suspect<C>? {
  claim if @can_try(trial, shortcut) and succeeds and result is some(suspect) {
    suspect.is_real(@computation) and saves_alike(suspect.trial, trial)
  }

  claim if @can_try(trial, shortcut) and fails found { is_with_itself(found) }

  kept = runs.duplicate(@computation, shortcut.uninterrupted)
  state = take kept else @survey.reach(@computation, trial.lead_in())
  expected = runs.outcomes(@computation, state, trial.continuation())
  @survey.check_arrival(trial.lead_in(), expected[0])
  @compare(trial, expected, shortcut)
}

// Makes a trial's interrupted run. `expected` has an uninterrupted one's outcomes from the save
// point on.
fn Prober.compare(
  self,
  trial: Trial<C.Input>,
  expected: [Outcome<C.Observation>],
  shortcut: Shortcut<C> = Shortcut {},
) -> Suspect<C>? {
  claim if @can_try(trial, shortcut)
      and succeeds
      and meaning.is_expected(@computation, plan_of(trial), expected) {
    if result is some(suspect) {
      suspect.is_real(@computation) and saves_alike(suspect.trial, trial)
    } else {
      meaning.is_verdict(@computation, plan_of(trial), none)
    }
  }

  claim if @can_try(trial, shortcut)
      and meaning.is_expected(@computation, plan_of(trial), expected)
      and fails found {
    is_with_itself(found)
  }

  difference = try interruptions.play_trial(@computation, trial, @survey, expected, shortcut)
  count = difference.hidden_for
  short = trials.cut_short(trial, count)
  before = @survey.baseline[..trial.save_point + 1]
  proof if @can_try(trial, shortcut)
      and meaning.is_expected(@computation, plan_of(trial), expected) {
    meaning.history_joined(@computation, plan_of(short), before, expected[1..count + 1])
  }

  Suspect { trial: short, difference, uninterrupted: before + expected[1..count + 1] }
}

// Blames a difference on saving, unless it's a fluke.
fn Prober.confirm(edit self, suspect: Suspect<C>) -> Failure<C.Input, C.Observation>? {
  spec is_real = (old self).is_sound()
    and findings.is_on(suspect.trial, old @script)
    and suspect.is_real(old @computation)
  claim if succeeds and result is some(failure) {
    identical(failure.trial, suspect.trial) and identical(failure.difference, suspect.difference)
  }

  claim if is_real and succeeds {
    @is_sound() and result is some(failure) and failure.is_steady
  }

  claim if is_real and fails found { is_with_itself(found) }

  Suspect { trial, difference, uninterrupted } = suspect
  rounds = if @has_varied { extra_effort } else { 1 }
  verdict = suspect.confirm(@computation, @survey, :sighting, @options.confirmations, rounds)
  if verdict == :fluke {
    @note_fluke(trial, difference)
    return none
  }

  is_steady = verdict == :steady
  if not is_steady { @has_varied = true }
  if not trial.detour.is_empty() {
    @pending_forks[trial.save_point] = forks.of_trial(@computation, trial, uninterrupted)
  }

  Failure { trial, difference, is_steady }
}

pub fn Prober.note_fluke(
  edit self,
  take trial: Trial<C.Input>,
  take difference: Difference<C.Observation>,
) {
  @last_fluke = (trial, difference)
  @flukes.note()
  if @flukes.show_variation() { @has_varied = true }
}

// The number of replays that its script's failures and causes have to repeat in, to be steady.
pub fn Prober.replays_due(self) -> Count {
  if @has_varied { extra_effort * @options.confirmations } else { @options.confirmations }
}

// Whether a failure that was steady when it was found repeats in all the replays that are now due.
pub fn Prober.is_still_steady(self, failure: Failure<C.Input, C.Observation>) -> Bool {
  spec is_real = @is_ready()
    and findings.is_on(failure.trial, @script)
    and meaning.first_differs_at_end(@computation, plan_of(failure.trial), failure.difference)
  claim if is_real and succeeds { result }
  claim if is_real and fails found { is_with_itself(found) }

  Failure { trial, difference, .. } = failure
  uninterrupted = runs.outcomes(@computation, @computation.start(), trial.inputs())
  suspect = Suspect<C> { trial, difference, uninterrupted }
  suspect.confirm(@computation, @survey, :recheck, @replays_due()) == :steady
}

// Keeps the uninterrupted runs of the failures at these points, which are being reported.
pub fn Prober.keep_forks(edit self, first: Size, last: Size) {
  claim if (old self).is_sound() { @is_sound() }

  for point in first..=last {
    if @pending_forks.swap_remove(point) is some(fork) { @reported_forks.push(fork) }
  }
}

// Forgets those of the failures that weren't.
pub fn Prober.drop_other_forks(edit self) { @pending_forks.clear() }
