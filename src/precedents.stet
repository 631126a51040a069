// Says when a failure needn't be cut down for itself. If one cut turns it into a trial that has
// been confirmed already, that cut needs no run, and it joins what that trial came down to.
// - Failures in a row often differ only in being saved one point later. The whole row then comes
//   down to whatever its first failure does.
// - A failure that needs n inputs takes some n cuts, each of n steps, and one mistake may have many
//   such rows. So a script's long trials are remembered as precedents, for later rows to join.

import ./computations { Computation }
import ./cutting { Cutter }
import ./findings { Failure }
import ./meaning
import ./surveys { Disagreement, is_with_itself }
import ./trials { Trial, plan_of }

// A cut-down trial is only a precedent if it has more inputs than this. Others are quick to find
// again, and cutting each failure for itself tells mistakes apart better. README.md gives this
// number.
const few_inputs = 32

// Returns the row that these failures of a stretch begin with.
pub fn first_row<Input: Owned + Copy + Equal, Observation: Owned + Copy + Equal>(
  failures: [Failure<Input, Observation>],
) -> [Failure<Input, Observation>] {
  require not failures.is_empty()
  claim 1 <= result.size <= failures.size and identical(result, failures[..result.size])

  var size = 1
  while size < failures.size and is_in_row(failures[size - 1], failures[size]) { size += 1 }

  failures[..size]
}

// Whether saving one point sooner turns a failure into the one before it. If they show different
// things, though, the later one may have a mistake of its own.
fn is_in_row<Input: Owned + Copy + Equal, Observation: Owned + Copy + Equal>(
  before: Failure<Input, Observation>,
  failure: Failure<Input, Observation>,
) -> Bool {
  failure.difference.actual == before.difference.actual
    and trials.saved_sooner(failure.trial).continuation() == before.trial.continuation()
}

// The long trials that one script's failures have come down to.
pub type Precedents<C: Computation> { all: List<Precedent<C>> }

type Precedent<C: Computation> {
  smallest: Failure<C.Input, C.Observation>,
  latest: Trial<C.Input>,  // That of the last failure which came down to it.
}

pub spec fn Precedents.are_real(self, computation: C) -> Bool {
  every precedent in @all { is_real(computation, precedent.smallest) }
}

pub spec fn is_real<C: Computation>(
  computation: C,
  failure: Failure<C.Input, C.Observation>,
) -> Bool {
  meaning.first_differs_at_end(computation, plan_of(failure.trial), failure.difference)
}

pub fn Precedents.new() -> Precedents<C> { Precedents { all: [] } }

// Notes what a row has been cut down to. `latest` is its last failure's trial.
pub fn Precedents.note(
  edit self,
  smallest: Failure<C.Input, C.Observation>,
  latest: Trial<C.Input>,
) {
  if smallest.trial.size() > few_inputs { @all.push(Precedent { smallest, latest }) }
}

// Returns the precedent that a row joins, if any. The cutter has begun on the row's first failure,
// and `allowed_before` is the nearest point before that where the script allows saving.
pub fn Precedents.join(
  edit self,
  row: [Failure<C.Input, C.Observation>],
  allowed_before: Size?,
  edit cutter: Cutter<C>,
) -> Failure<C.Input, C.Observation>? fails Disagreement<C.Input, C.Observation> {
  spec is_ready = (old cutter).is_sound() and (old self).are_real((old cutter).computation)
  claim if is_ready and succeeds { cutter.is_sound() and @are_real(cutter.computation) }
  claim if is_ready and succeeds and result is some(smallest) {
    is_real(cutter.computation, smallest)
  }

  claim if is_ready and fails found { is_with_itself(found) }

  at = try @find(row[0].trial, allowed_before)
  if has_own_mistake(row[0], @all[at].smallest.trial, edit cutter) { return none }
  @all[at].latest = row[row.size - 1].trial
  @all[at].smallest
}

// Finds the shortest that one cut leads to, either at once or by way of its latest failure.
fn Precedents.find(self, trial: Trial<C.Input>, allowed_before: Size?) -> Size? {
  List
    .filled_by(@all.size, at => Size(at))
    .filter(at => {
      Precedent { smallest, latest } = @all[at]
      is_left_of(smallest.trial, trial)
        or is_left_of(latest, trial)
        or (latest.save_point == allowed_before and is_saved_sooner(latest, trial))
    })
    .min_by(at => @all[at].smallest.trial.size())
}

// A new mistake often comes on top of an older one's damage. So the lead-in's last input is tried
// alone, then its last two, its last four and so on. The cutter keeps the first of those that
// fails.
fn has_own_mistake<C: Computation>(
  failure: Failure<C.Input, C.Observation>,
  precedent: Trial<C.Input>,
  edit cutter: Cutter<C>,
) -> Bool {
  claim if (old cutter).is_sound() and succeeds { cutter.is_sound() }
  claim if (old cutter).is_sound() and fails found { is_with_itself(found) }

  // With nearly as many inputs as the precedent needs, the older mistake could show by itself.
  most_inputs = precedent.size() / 2
  room = min(failure.trial.save_point - 1, most_inputs - failure.difference.hidden_for)
  var count = 1
  while count <= room {
    invariant if (old cutter).is_sound() { cutter.is_sound() }

    if cutter.try_last_inputs(count) { return true }
    count *= 2
  }

  false
}

// Whether removing inputs from a trial can leave the smaller one. Those before an earlier save or
// resume have to stay, so that it keeps its place.
fn is_left_of<Input: Owned + Copy + Equal>(smaller: Trial<Input>, trial: Trial<Input>) -> Bool {
  from = trial.saving.first_point()
  smaller.saving == trial.saving
    and smaller.lead_in()[..from] == trial.lead_in()[..from]
    and is_subsequence(smaller.lead_in()[from..], trial.lead_in()[from..])
    and is_subsequence(smaller.continuation(), trial.continuation())
}

// Whether it's the trial's run with its save moved back, as far as where the difference then shows.
fn is_saved_sooner<Input: Owned + Copy + Equal>(sooner: Trial<Input>, trial: Trial<Input>) -> Bool {
  sooner.saving == trial.saving and trial.inputs().starts_with(sooner.inputs())
}

fn is_subsequence<Item: Owned + Equal>(part: [Item], whole: [Item]) -> Bool {
  var matched = 0
  for item in whole {
    if matched == part.size { break }
    if item == part[matched] { matched += 1 }
  }

  matched == part.size
}
