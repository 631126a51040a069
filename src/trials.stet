// A description of one interrupted run, which is all that's needed to make it again.

import ./meaning { Plan }
import ./savings { Saving }

// The run follows a script up to the save point, and is interrupted there. Its continuation follows
// the script on to `branch_point`, and then takes the detour, which is the part off the script.
pub type Trial<Input: Owned + Copy> {
  // Shared, since a long script may have a failure at every point.
  internal readonly script: Frozen<List<Input>>,

  pub readonly save_point: Size,  // The number of inputs before the save.
  pub readonly saving: Saving,
  internal readonly branch_point: Size,
  internal readonly detour: List<Input>,
} where saving.first_point() <= save_point <= branch_point <= script.size

// What a trial stands for, in claims.
pub spec fn plan_of<Input: Owned + Copy>(trial: Trial<Input>) -> Plan<Input> {
  Plan {
    lead_in: trial.script[..trial.save_point],
    saving: trial.saving,
    continuation: trial.script[trial.save_point..trial.branch_point] + trial.detour,
  }
}

// A trial that's written out by hand, as in a regression test.
pub fn Trial.new(
  lead_in: [Input],
  continuation: [Input],
  saving: Saving = :resume,
) -> Trial<Input> {
  require saving.earlier_points().is_sorted() and saving.first_point() <= lead_in.size
  claim identical(plan_of(result), Plan { lead_in, saving, continuation })

  Trial {
    script: Frozen.of(copy lead_in),
    save_point: lead_in.size,
    saving,
    branch_point: lead_in.size,
    detour: continuation,
  }
}

// The inputs from the start to the save point.
pub fn Trial.lead_in(self) -> [Input] {
  claim identical(result, plan_of(self).lead_in)

  @script[..@save_point]
}

// The inputs after the save point.
pub fn Trial.continuation(self) -> List<Input> {
  claim identical(result, plan_of(self).continuation)

  @script[@save_point..@branch_point] + @detour
}

// All of the inputs, from the start.
pub fn Trial.inputs(self) -> List<Input> { @lead_in() + @continuation() }

// The number of those.
internal fn Trial.size(self) -> Int { @branch_point + @detour.size }

// The inputs that its run takes before it's first interrupted.
pub fn before_any_save<Input: Owned + Copy>(trial: Trial<Input>) -> [Input] {
  trial.lead_in()[..trial.saving.earlier_points().first() else trial.save_point]
}

// A trial whose continuation is the rest of the script.
pub fn along<Input: Owned + Copy>(
  script: Frozen<List<Input>>,
  save_point: Size,
  saving: Saving,
) -> Trial<Input> {
  require saving.first_point() <= save_point <= script.size

  Trial { script, save_point, saving, branch_point: script.size, detour: [] }
}

// The same interruption, with another continuation.
pub fn continued_by<Input: Owned + Copy>(
  trial: Trial<Input>,
  continuation: [Input],
) -> Trial<Input> {
  Trial { ..trial, branch_point: trial.save_point, detour: continuation }
}

// The same inputs, interrupted some steps sooner.
pub fn saved_sooner<Input: Owned + Copy>(trial: Trial<Input>, steps: Size = 1) -> Trial<Input> {
  require trial.save_point - steps >= trial.saving.first_point()

  Trial { ..trial, save_point: trial.save_point - steps }
}

// Keeps only the first `count` inputs of the continuation.
pub fn cut_short<Input: Owned + Copy>(trial: Trial<Input>, count: Size) -> Trial<Input> {
  claim identical(result.lead_in(), trial.lead_in()) and result.saving == trial.saving
  claim identical(result.continuation(), trial.continuation()[..count])

  end = trial.save_point + count
  branch_point = min(trial.branch_point, end)
  Trial { ..trial, branch_point, detour: trial.detour[..end - branch_point] }
}
