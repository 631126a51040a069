// A failure that needs n inputs takes some n cuts, each of n steps, and one mistake may have such a
// failure at every point. So these are remembered, for later failures to come down to.

import ./trials { Trial }

// A cut-down trial is only remembered if it has more inputs than this. Others are quick to find
// again, and cutting each failure for itself tells mistakes apart better. README.md gives this
// number.
const few_inputs = 32

// The long trials that one script's failures have come down to, by their numbers.
pub type Precedents<Input: Owned + Copy + Equal> { all: Map<Size, Precedent<Input>> = Map() }

type Precedent<Input: Owned + Copy> {
  smallest: Trial<Input>,
  latest: Trial<Input>,  // That of the last failure which came down to it.
}

pub fn Precedents.new() -> Precedents<Input> { Precedents {} }

// Notes that a failure's trial came down to the one that has this number.
pub fn Precedents.note(edit self, trial: Trial<Input>, number: Size, smallest: Trial<Input>) {
  if smallest.size() > few_inputs { @all[number] = Precedent { smallest, latest: trial } }
}

// Returns the number of the shortest that one cut leads to, either at once or by way of its latest
// failure. Those have been confirmed already, so the cut needs no run. `allowed_before` is the
// nearest earlier point where the trial's script allows saving.
pub fn Precedents.find(self, trial: Trial<Input>, allowed_before: Size?) -> Size? {
  @all.keys()
    .filter(number => {
      Precedent { smallest, latest } = @all[number]
      is_left_of(smallest, trial)
        or is_left_of(latest, trial)
        or (latest.save_point == allowed_before and is_saved_sooner(latest, trial))
    })
    .min_by(number => @all[number].smallest.size())
}

// Whether removing inputs from a trial can leave the smaller one. Those before an earlier save or
// resume have to stay, so that it keeps its place.
fn is_left_of<Input: Owned + Copy + Equal>(smaller: Trial<Input>, trial: Trial<Input>) -> Bool {
  from = trial.saving.first_point()
  smaller.saving == trial.saving
    and smaller.lead_in()[..from] == trial.lead_in()[..from]
    and is_subsequence(smaller.lead_in()[from..], trial.lead_in()[from..])
    and is_subsequence(smaller.continuation(), trial.continuation())
}

// Whether it's the trial's run with its save moved back, as far as where the difference then shows.
fn is_saved_sooner<Input: Owned + Copy + Equal>(sooner: Trial<Input>, trial: Trial<Input>) -> Bool {
  sooner.saving == trial.saving and trial.inputs().starts_with(sooner.inputs())
}

fn is_subsequence<Item: Owned + Equal>(part: [Item], whole: [Item]) -> Bool {
  var matched = 0
  for item in whole {
    if matched == part.size { break }
    if item == part[matched] { matched += 1 }
  }

  matched == part.size
}
