import ./savings { Saving }

const wait = List.filled(40, 0)

// What a trial comes down to, if one that was saved at point 2 came down to `smallest`.
fn found_for(
  trial: Trial<Int>,
  allowed_before: Size? = none,
  smallest: Trial<Int> = Trial.new([2], wait),
) -> Size? {
  var precedents = Precedents<Int>.new()
  precedents.note(Trial.new([1, 2], [3, 4] + wait, trial.saving), 7, smallest)
  precedents.find(trial, allowed_before)
}

test "a trial comes down to one that's left by removing inputs, from the same side of its save" {
  expect found_for(Trial.new([5, 2, 5], [5] + wait)) == 7
  expect found_for(Trial.new([5], [2] + wait)) is none
  expect found_for(Trial.new([2, 0], wait[1..])) is none
  expect found_for(Trial.new([2], wait, :save_and_continue)) is none
}

test "or to what the latest failure did, if removing inputs leaves that" {
  expect found_for(Trial.new([1, 2, 5], [3, 5, 4] + wait, :save_and_continue)) == 7
  expect found_for(Trial.new([1, 2, 5], [3, 4] + wait, :resume_after([1]))) == 7
  expect found_for(Trial.new([5, 1, 2], [3, 4] + wait, :resume_after([1]))) is none
}

test "or if saving at the nearest point that allows it does" {
  saving = Saving.save_and_continue
  expect found_for(Trial.new([1, 2, 3, 4], wait + [5], saving), allowed_before: 2) == 7
  expect found_for(Trial.new([1, 2, 3, 4], wait, saving), allowed_before: 3) is none
  expect found_for(Trial.new([1, 2, 3, 5], wait, saving), allowed_before: 2) is none
}

test "only a trial of more than 32 inputs is remembered" {
  expect found_for(Trial.new([2], wait), smallest: Trial.new([2], wait[..32])) == 7
  expect found_for(Trial.new([2], wait), smallest: Trial.new([2], wait[..31])) is none
}
