// Makes a trial's interrupted run, and compares it with an uninterrupted one.

import ./computations { Computation }
import ./meaning { due, is_plain }
import ./runs { Difference, Outcome }
import ./savings { Asked, Breakdown, Saving }
import ./surveys { Disagreement, Survey, is_with_itself }
import ./trials { Trial, plan_of }

// The states at one save point, for its trials to start from. Without them, or if the computation
// can't duplicate a state, each trial runs from the start.
pub data Shortcut<C: Computation> { uninterrupted: C.State? = none, before_save: C.State? = none }

// Whether any states that it has are those of a trial with this lead-in and way of saving.
pub spec fn Shortcut.fits(self, computation: C, trial: Trial<C.Input>) -> Bool {
  (@uninterrupted is none
      or identical(@uninterrupted, meaning.reached(computation, trial.lead_in())))
    and if @before_save is some(state) {
      identical(
        meaning.before_save(computation, trial.lead_in(), trial.saving),
        some(:going(state)),
      )
    }
}

pub fn shortcut_to<C: Computation>(
  computation: C,
  trial: Trial<C.Input>,
  survey: Survey<C>,
) -> Shortcut<C> fails Disagreement<C.Input, C.Observation> {
  claim if is_plain(computation) and succeeds { result.fits(computation, trial) }
  claim if is_plain(computation)
      and survey.begins_with(computation, trial.lead_in())
      and fails found {
    is_with_itself(found)
  }

  // Only duplicates are kept, since a state that has none may hold something that a new run needs.
  uninterrupted = computation.duplicate(survey.reach(computation, trial.lead_in()))
    else return Shortcut {}

  // Each trial will meet the breakdown for itself, and report it.
  (unsaved, skipped) = reach_first_save(computation, trial, survey)
  :arrived(before_save) = walk_to_save_point(computation, unsaved, trial, skipped, survey)
    else return Shortcut {}

  Shortcut { uninterrupted, before_save: before_save.into_state() }
}

// Returns a trial's run at its save point, unless it has to be made from the start. So it does if
// its first save is refused, since only that shows whether a start would have put things right.
fn take_shortcut<C: Computation>(
  computation: C,
  trial: Trial<C.Input>,
  shortcut: Shortcut<C>,
) -> Asked<C>? {
  asked = savings.ask(computation, try runs.duplicate(computation, shortcut.before_save))
  if not asked.is_allowed and trial.saving.earlier_points().is_empty() { return none }
  asked
}

// Whether it's a trial's run at the point after the first `skipped` of its earlier ones, and it
// hasn't been saved at any of those.
spec fn is_unsaved<C: Computation>(
  computation: C,
  trial: Trial<C.Input>,
  asked: Asked<C>,
  skipped: Int,
) -> Bool {
  lead_in = trial.lead_in()
  points = trial.saving.earlier_points()
  point = points.get(skipped) else lead_in.size
  0 <= skipped <= points.size
    and point <= lead_in.size
    and asked.is_true(computation)
    and identical(meaning.reached(computation, lead_in[..point]), some(asked.state))
    and identical(
      meaning.played(
        computation,
        :going(asked.state),
        lead_in,
        point,
        points[skipped..],
        savings.earlier_saving(trial.saving),
      ),
      meaning.before_save(computation, lead_in, trial.saving),
    )
}

// Starts a trial's run, and takes it past any earlier points that don't allow saving, until one
// does or it's at its save point. Returns its state, and how many it passed. It's still
// uninterrupted, so it has to agree with the survey. If that state doesn't allow saving, the run
// makes no save at all.
fn reach_first_save<C: Computation>(
  computation: C,
  trial: Trial<C.Input>,
  survey: Survey<C>,
) -> (Asked<C>, Size) fails Disagreement<C.Input, C.Observation> {
  claim if is_plain(computation) and succeeds { is_unsaved(computation, trial, result.0, result.1) }
  claim if succeeds {
    result.0.is_allowed or result.1 == trial.saving.earlier_points().size
  }

  claim if is_plain(computation)
      and survey.begins_with(computation, trial.lead_in())
      and fails found {
    is_with_itself(found)
  }

  lead_in = trial.lead_in()
  points = trial.saving.earlier_points()
  unsaved = trials.before_any_save(trial)
  var asked = survey.ask(computation, survey.reach(computation, unsaved), unsaved)
  proof if is_plain(computation) and meaning.started(computation) is some(start) {
    meaning.played_from_first(
      computation,
      start,
      asked.state,
      lead_in,
      points,
      savings.earlier_saving(trial.saving),
    )
  }

  for index, point in points {
    invariant if is_plain(computation) { is_unsaved(computation, trial, asked, index) }

    if asked.is_allowed { return (asked, index) }
    end = points.get(index + 1) else lead_in.size
    state = runs.feed(computation, asked.into_state(), lead_in[point..end])
    proof meaning.goes_on(
      computation,
      meaning.started(computation),
      lead_in[..point],
      lead_in[point..end],
    )
    survey.check_arrival(lead_in[..end], :observed(computation.observe(state)))
    asked = survey.ask(computation, state, lead_in[..end])
  }

  (asked, points.size)
}

pub type Walk<C: Computation> =
  | arrived(Asked<C>)
  // In the session that began at this one of its points.
  | stopped(Size, Difference<C.Observation>)

// Takes a run from the first of the points to the end of the inputs, and interrupts it at each. It
// stops if a save or a restore fails. If it's watched, it also stops where it departs from the
// survey, and otherwise it isn't observed.
pub fn walk<C: Computation>(
  computation: C,
  take asked: Asked<C>,
  inputs: [C.Input],
  points: [Size],
  saving: Saving,
  survey: Survey<C>,
  is_watched: Bool,
) -> Walk<C> {
  spec is_ready = is_plain(computation) and (old asked).is_true(computation)
  spec first = points.first() else inputs.size
  spec whole = meaning.played(computation, :going((old asked).state), inputs, first, points, saving)
  claim if is_ready and result is :arrived(later) {
    later.is_true(computation) and identical(whole, some(:going(later.state)))
  }

  claim if is_ready and not is_watched and result is :stopped(_, found) {
    is_broken(computation, whole, found)
  }

  for index, point in points {
    invariant if is_ready {
      spec from = points.get(index) else inputs.size
      asked.is_true(computation)
        and identical(
          meaning.played(computation, :going(asked.state), inputs, from, points[index..], saving),
          whole,
        )
    }

    end = points.get(index + 1) else inputs.size
    (session, shown) = (inputs[point..end], survey.baseline[point..end + 1])
    var state = savings.interrupt(computation, asked, saving) catch breakdown {
      return :stopped(index, broken(breakdown, shown[0]))
    }

    if not is_watched {
      state = runs.feed(computation, state, session)
    } else if runs.first_difference(computation, edit state, session, shown) is some(found) {
      return :stopped(index, found)
    }

    asked = savings.ask(computation, state)
  }

  :arrived(asked)
}

// Whether a save or a restore has ended the run, and the difference gives that failure.
pub spec fn is_broken<C: Computation>(
  computation: C,
  run: meaning.Run<C>?,
  found: Difference<C.Observation>,
) -> Bool {
  run is some(:broken(_))
    and found.hidden_for == 0
    and identical(meaning.shown_by(computation, run, []), some(found.actual))
}

// Walks a trial's run from just before its first save, through any earlier interruptions.
fn walk_to_save_point<C: Computation>(
  computation: C,
  take asked: Asked<C>,
  trial: Trial<C.Input>,
  skipped: Size,
  survey: Survey<C>,
  is_watched: Bool = false,
) -> Walk<C> {
  spec is_ready = is_plain(computation) and is_unsaved(computation, trial, old asked, skipped)
  spec whole = meaning.before_save(computation, trial.lead_in(), trial.saving)
  claim if is_ready and result is :arrived(later) {
    later.is_true(computation) and identical(whole, some(:going(later.state)))
  }

  claim if is_ready and not is_watched and result is :stopped(_, found) {
    is_broken(computation, whole, found)
  }

  points = trial.saving.earlier_points()[skipped..]
  earlier = savings.earlier_saving(trial.saving)
  walk(computation, asked, trial.lead_in(), points, earlier, survey, is_watched)
}

// Makes a trial's interrupted run. The survey goes at least as far as the save point, and
// `expected` has an uninterrupted run's outcomes from there on.
pub fn play_trial<C: Computation>(
  computation: C,
  trial: Trial<C.Input>,
  survey: Survey<C>,
  expected: [Outcome<C.Observation>],
  shortcut: Shortcut<C> = Shortcut {},
) -> Difference<C.Observation>? fails Disagreement<C.Input, C.Observation> {
  claim if is_plain(computation)
      and succeeds
      and shortcut.fits(computation, trial)
      and meaning.is_expected(computation, plan_of(trial), expected) {
    meaning.is_verdict(computation, plan_of(trial), result)
  }

  claim if is_plain(computation)
      and survey.begins_with(computation, trial.lead_in())
      and meaning.is_expected(computation, plan_of(trial), expected)
      and fails found {
    is_with_itself(found)
  }

  asked = take_shortcut(computation, trial, shortcut) else {
    (unsaved, skipped) = reach_first_save(computation, trial, survey)
    if not unsaved.is_allowed {
      state = unsaved.into_state()
      proof if is_plain(computation) { meaning.stays_unsaved(computation, plan_of(trial), state) }
      surveys.carry_on(computation, state, trial.lead_in(), trial.continuation(), expected)
      return none
    }

    // A trial is only compared from its save point on, so that's where an earlier breakdown shows.
    match walk_to_save_point(computation, unsaved, trial, skipped, survey) {
      :arrived(arrived) => arrived
      :stopped(_, found) => return Difference { ..found, expected: runs.at_rest(expected[0]) }
    }
  }

  play_last_session(computation, asked, trial.saving, trial.continuation(), expected)
}

pub type Watched<Observation: Owned> =
  | agreed
  | differed_too_soon  // Before the trial's last save.
  | differed(Difference<Observation>)

// Makes a trial's interrupted run, and compares it from its first save on, and not just its last.
// The survey is of all its inputs.
pub fn watch_trial<C: Computation>(
  computation: C,
  trial: Trial<C.Input>,
  survey: Survey<C>,
) -> Watched<C.Observation> fails Disagreement<C.Input, C.Observation> {
  spec inputs = trial.lead_in() + plan_of(trial).continuation
  spec is_ready = is_plain(computation) and survey.is_true(computation, inputs)
  claim if is_ready and succeeds and result is :differed(difference) {
    meaning.is_verdict(computation, plan_of(trial), difference)
  }

  claim if is_ready and fails found { is_with_itself(found) }

  (unsaved, skipped) = reach_first_save(computation, trial, survey)
  if not unsaved.is_allowed { return :agreed }

  :arrived(asked) = walk_to_save_point(
    computation,
    unsaved,
    trial,
    skipped,
    survey,
    is_watched: true,
  ) else return :differed_too_soon

  proof if is_ready {
    meaning.history_from(computation, plan_of(trial), inputs, survey.baseline)
  }

  expected = survey.baseline[trial.save_point..]
  found = play_last_session(computation, asked, trial.saving, trial.continuation(), expected)
  :differed(found else return :agreed)
}

// Interrupts a run at its save point, and compares it from there.
fn play_last_session<C: Computation>(
  computation: C,
  take asked: Asked<C>,
  saving: Saving,
  inputs: [C.Input],
  expected: [Outcome<C.Observation>],
) -> Difference<C.Observation>? {
  spec is_ready = is_plain(computation) and (old asked).is_true(computation)
  spec run = meaning.interrupted(computation, :going((old asked).state), saving)
  spec agreed = if result is some(found) { found.hidden_for } else { expected.size }
  claim if is_ready {
    every count in 0..agreed {
      meaning.shown_by(computation, run, inputs[..count]) == due(expected, count)
    }
  }

  claim if is_ready and result is some(found) {
    found.hidden_for <= inputs.size
      and identical(found.expected, due(expected, found.hidden_for))
      and identical(
        meaning.shown_by(computation, run, inputs[..found.hidden_for]),
        some(found.actual),
      )
      and (found.actual != found.expected or found.expected is :save_failed(_) | :restore_failed(_))
  }

  var resumed = savings.interrupt(computation, asked, saving) catch breakdown {
    return broken(breakdown, expected[0])
  }

  runs.first_difference(computation, edit resumed, inputs, expected)
}

fn broken<Observation: Owned + Copy>(
  breakdown: Breakdown,
  expected: Outcome<Observation>,
) -> Difference<Observation> {
  actual: Outcome<Observation> = match breakdown {
    :in_save(problem) => :save_failed(problem.message)
    :in_restore(problem) => :restore_failed(problem.message)
  }

  Difference { hidden_for: 0, expected: runs.at_rest(expected), actual }
}
