// Cuts a steady failure's trial down, until no single cut leaves it failing.

import ./computations { Computation }
import ./confirming { Suspect }
import ./findings { Failure }
import ./flukes { Flukes }
import ./interruptions
import ./meaning { is_plain }
import ./options { Count }
import ./runs { Difference }
import ./savings { Saving }
import ./shrinking
import ./surveys { Disagreement, Survey, is_with_itself }
import ./trials { Trial, plan_of }

// A failing trial, as far as it has been cut down.
pub data CutDown<C: Computation> {
  trial: Trial<C.Input>,
  difference: Difference<C.Observation>,
  survey: Survey<C>,  // Of the trial's inputs.
}

// Whether its difference is real, and it has what its uninterrupted run shows.
pub spec fn CutDown.is_true(self, computation: C) -> Bool {
  plan = plan_of(@trial)
  meaning.first_differs_at_end(computation, plan, @difference)
    and @survey.is_true(computation, plan.lead_in + plan.continuation)
}

pub fn CutDown.failure(self) -> Failure<C.Input, C.Observation> {
  Failure { trial: @trial, difference: @difference, is_steady: true }
}

// Makes its uninterrupted run again, which has to agree with the one before.
pub fn CutDown.rerun(self, computation: C) fails Disagreement<C.Input, C.Observation> {
  claim if is_plain(computation) and @is_true(computation) and fails found { is_with_itself(found) }

  @survey.rerun(computation, @trial.inputs())
}

// Whether it shows its difference in every one of so many replays.
pub fn CutDown.is_steady(self, computation: C, replays: Count) -> Bool
    fails Disagreement<C.Input, C.Observation> {
  claim if is_plain(computation) and @survey.is_true(computation, @trial.inputs()) and fails found {
    is_with_itself(found)
  }

  suspect = Suspect<C> { trial: @trial, difference: @difference, uninterrupted: @survey.baseline }
  suspect.confirm(computation, @survey, :cut, replays) == :steady
}

// Cuts one failure down.
pub type Cutter<C: Computation> {
  pub readonly computation: read C,
  confirmations: Count,
  smallest: CutDown<C>,  // The smallest trial so far that fails steadily.
  cuts_kept: Int = 0,
  pub readonly flukes: Flukes = Flukes.new(),  // Differences that some replay didn't repeat.
}

pub spec fn Cutter.is_sound(self) -> Bool {
  is_plain(@computation) and @smallest.is_true(@computation)
}

pub fn begin<C: Computation>(
  computation: C,
  failure: Failure<C.Input, C.Observation>,
  confirmations: Count,
) -> Cutter<C> fails Disagreement<C.Input, C.Observation> {
  from computation
  spec is_real = is_plain(computation)
    and meaning.first_differs_at_end(computation, plan_of(failure.trial), failure.difference)
  claim if succeeds { identical(result.computation, computation) }
  claim if is_real and succeeds { result.is_sound() }
  claim if is_real and fails found { is_with_itself(found) }

  Failure { trial, difference, .. } = failure
  survey = surveys.make(computation, trial.inputs())
  Cutter { computation, confirmations, smallest: CutDown { trial, difference, survey } }
}

// Tries keeping just the last few inputs of the lead-in, and says whether that cut was kept.
pub fn Cutter.try_last_inputs(edit self, count: Size) -> Bool {
  claim if (old self).is_sound() and succeeds { @is_sound() }
  claim if (old self).is_sound() and fails found { is_with_itself(found) }

  trial = @smallest.trial
  @try_inputs(with_lead_in(trial, last_entries(trial, count)))
}

// One cut can make room for another, so they're all tried until none is kept.
pub fn Cutter.cut_down(edit self) -> CutDown<C> {
  claim if (old self).is_sound() and succeeds { result.is_true(@computation) }
  claim if (old self).is_sound() and fails found { is_with_itself(found) }

  loop {
    invariant if (old self).is_sound() { @is_sound() }

    before = @cuts_kept
    @simplify_saving()
    @shorten_continuation()
    @shorten_lead_in()
    @save_sooner()
    if @cuts_kept == before { break }
  }

  // A new trial doesn't hold on to the script.
  trial = @smallest.trial
  CutDown { ..@smallest, trial: Trial.new(trial.lead_in(), trial.continuation(), trial.saving) }
}

fn Cutter.simplify_saving(edit self) {
  claim if (old self).is_sound() and succeeds { @is_sound() }
  claim if (old self).is_sound() and fails found { is_with_itself(found) }

  if @smallest.trial.saving == :resume or @try_saving(:resume) { return }
  for index in reverse 0..@smallest.trial.saving.earlier_points().size {
    invariant if (old self).is_sound() { @is_sound() }

    saving = @smallest.trial.saving
    points = saving.earlier_points()
    _ = @try_saving(savings.with_earlier(saving, points[..index] + points[index + 1..]))
  }
}

fn Cutter.shorten_continuation(edit self) {
  claim if (old self).is_sound() and succeeds { @is_sound() }
  claim if (old self).is_sound() and fails found { is_with_itself(found) }

  _ = shrinking.shrink(@smallest.trial.continuation(), inputs => {
    invariant if (old self).is_sound() { @is_sound() }

    @try_inputs(trials.continued_by(@smallest.trial, inputs))
  })
}

// The oldest inputs go first. A later point often has an older mistake's damage as well as its own,
// and would otherwise come down to the older one, which has points of its own.
fn Cutter.shorten_lead_in(edit self) {
  claim if (old self).is_sound() and succeeds { @is_sound() }
  claim if (old self).is_sound() and fails found { is_with_itself(found) }

  entries = last_entries(@smallest.trial, @smallest.trial.save_point)
  _ = shrinking.shrink(entries.reversed(), left => {
    invariant if (old self).is_sound() { @is_sound() }

    @try_inputs(with_lead_in(@smallest.trial, left.reversed()))
  })
}

// An input of a lead-in, and how many of the earlier saves or resumes come before it.
data Entry<Input: Owned> { input: Input, saves_before: Int }

fn last_entries<Input: Owned + Copy>(trial: Trial<Input>, count: Size) -> List<Entry<Input>> {
  first = trial.save_point - count
  List.filled_by(count, offset => Entry {
    input: trial.lead_in()[first + offset],
    saves_before: trial.saving.earlier_points().partition_point(point => point <= first + offset),
  })
}

fn with_lead_in<Input: Owned + Copy>(trial: Trial<Input>, entries: [Entry<Input>]) -> Trial<Input> {
  points = List.filled_by(trial.saving.earlier_points().size, index => {
    Size(entries.partition_point(entry => entry.saves_before <= index))
  })

  lead_in = entries.map(entry => entry.input)
  Trial.new(lead_in, trial.continuation(), savings.with_earlier(trial.saving, points))
}

fn Cutter.save_sooner(edit self) {
  claim if (old self).is_sound() and succeeds { @is_sound() }
  claim if (old self).is_sound() and fails found { is_with_itself(found) }

  while @smallest.trial.save_point > @smallest.trial.saving.first_point() {
    invariant if (old self).is_sound() { @is_sound() }

    // A run that has been saved or resumed may allow saving where an uninterrupted one doesn't.
    if @try_sooner(1) { continue }

    trial = @smallest.trial
    point = @smallest.survey.allowed_before(trial.save_point) else return
    steps = trial.save_point - point
    if steps == 1 or point < trial.saving.first_point() { return }
    if not @try_sooner(steps) { return }
  }
}

fn Cutter.try_sooner(edit self, steps: Size) -> Bool {
  claim if (old self).is_sound() and succeeds { @is_sound() }
  claim if (old self).is_sound() and fails found { is_with_itself(found) }

  @try_cut(trials.saved_sooner(@smallest.trial, steps), copy @smallest.survey)
}

fn Cutter.try_saving(edit self, saving: Saving) -> Bool {
  claim if (old self).is_sound() and succeeds { @is_sound() }
  claim if (old self).is_sound() and fails found { is_with_itself(found) }

  CutDown { trial, survey, .. } = @smallest
  @try_cut(Trial.new(trial.lead_in(), trial.continuation(), saving), survey)
}

// Tries a cut that has other inputs.
fn Cutter.try_inputs(edit self, cut: Trial<C.Input>) -> Bool {
  claim if (old self).is_sound() and succeeds { @is_sound() }
  claim if (old self).is_sound() and fails found { is_with_itself(found) }

  @try_cut(cut, surveys.make(@computation, cut.inputs()))
}

// Keeps a cut if it fails steadily, and says whether it did.
fn Cutter.try_cut(edit self, cut: Trial<C.Input>, survey: Survey<C>) -> Bool {
  spec inputs = cut.lead_in() + plan_of(cut).continuation
  spec is_ready = (old self).is_sound() and survey.is_true(old @computation, inputs)
  claim if is_ready and succeeds { @is_sound() }
  claim if is_ready and fails found { is_with_itself(found) }

  for _ in 0..flukes.tries {
    invariant identical(self, Cutter { ..old self, flukes: @flukes })

    difference = match interruptions.watch_trial(@computation, cut, survey) {
      :agreed => return false
      :differed_too_soon => continue
      :differed(found) => found
    }

    trial = trials.cut_short(cut, difference.hidden_for)
    shown = survey.cut_short(trial.save_point + difference.hidden_for)
    proof if is_ready {
      meaning.ends_at_difference(
        @computation,
        plan_of(cut),
        plan_of(trial),
        difference,
        survey.baseline,
      )
    }

    smaller = CutDown { trial, difference, survey: shown }
    if not smaller.is_steady(@computation, @confirmations) {
      @flukes.note()
      continue
    }

    @smallest = smaller
    @cuts_kept += 1
    return true
  }

  false
}
