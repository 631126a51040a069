// Puts what a check or a diagnosis found into words.

import ./causes { Cause }
import ./findings { Stretch }
import ./runs { Difference }
import ./surveys { Disagreement }
import ./trials { Trial }

pub const safe = "No lost state was found."

const ends_may_be_wrong = "Chance may have hidden part of this stretch, so its ends may be wrong."

// A cause names this many of its places, and counts the rest.
const places_named = 3

pub fn unsafe<Input: Owned + Copy + Shown, Observation: Owned + Copy + Shown>(
  stretches: [Stretch<Input, Observation>],
) -> Text {
  paragraphs = stretches.map(stretch => paragraph(stretch))
  "Saving is unsafe in {stretches.size.with_noun("stretch", "stretches")}.\n\n{paragraphs.join("\n\n")}"
}

pub fn diagnosed<Input: Owned + Copy + Shown, Observation: Owned + Copy + Shown>(
  stretches: [Stretch<Input, Observation>],
  found: [Cause<Input, Observation>],
) -> Text {
  extent = causes.count_unsafe_points(stretches).with_noun("point")
  paragraphs = List.filled_by(found.size, index => cause_paragraph(index + 1, found[index]))
  "Saving is unsafe at {extent}, from {found.size.with_noun("cause")}.\n\n{paragraphs.join("\n\n")}"
}

pub fn nondeterministic<Input: Owned + Shown, Observation: Owned + Equal + Shown>(
  disagreement: Disagreement<Input, Observation>,
) -> Text {
  Disagreement { inputs, first, second, first_allowed_saving } = disagreement
  place = if inputs.is_empty() { "at the start" } else { "after {inputs}" }
  if first_allowed_saving is some(is_allowed) {
    return """
      Two uninterrupted runs disagree on whether saving is allowed {place}, so no save point is blamed.
        first:  {answer(is_allowed)}
        second: {answer(not is_allowed)}
      """
  }

  text = """
    Two uninterrupted runs disagree {place}, so no save point is blamed.
      first:  {first}
      second: {second}
    """

  if first == first { return text }
  "{text}\nThe observation isn't even equal to itself. If it can hold a NaN, observe its bits()."
}

pub fn inconclusive<Input: Owned + Copy + Shown, Observation: Owned + Shown>(
  trial: Trial<Input>,
  difference: Difference<Observation>,
) -> Text {
  """
    An interrupted run differed once but never again, so no save point is blamed.
      It began with {trial.lead_in()}.
      To try it: {recipe(trial, difference)}
    """
}

fn paragraph<Input: Owned + Copy + Shown, Observation: Owned + Copy + Shown>(
  stretch: Stretch<Input, Observation>,
) -> Text {
  opening = if stretch.opened_by is some(input) {
    if stretch.forbids_saving_before {
      "Open when {input} allows saving"
    } else {
      "Opened by {input}"
    }
  } else {
    "Open from the start"
  }

  closing = if stretch.closed_by is some(input) {
    if stretch.forbids_saving_after {
      "still open when {input} forbids saving"
    } else {
      "closed by {input}"
    }
  } else {
    "still open at the end"
  }

  shortest = findings.quickest(stretch)
  text = """
    Script {stretch.script}, {points(stretch.first, stretch.last)}: unsafe to {stretch.saving}.
      {opening}, and {closing}.
      {delay(stretch.hidden_for())}
      To reproduce: {recipe(shortest.trial, shortest.difference)}
    """

  if findings.is_steady(stretch) { return text }
  """
    {text}
      Replays vary, so the save or the restore may depend on chance or the time.
      {ends_may_be_wrong}
    """
}

fn cause_paragraph<Input: Owned + Copy + Shown, Observation: Owned + Copy + Shown>(
  number: Int,
  cause: Cause<Input, Observation>,
) -> Text {
  var places = cause.places.first_items(places_named)
    .map(place => { "script {place.script}, {points(place.first, place.last)}" })

  if cause.places.size > places_named {
    places.push("and {(cause.places.size - places_named).with_commas()} more")
  }

  extent = cause.point_count().with_noun("point")
  lead_in = cause.trial.lead_in()
  text = """
    Cause {number}, at {extent}: unsafe to {cause.trial.saving} after {lead_in}.
      Seen at: {places.join("; ")}.
      To reproduce: start with {lead_in}, {recipe(cause.trial, cause.difference)}
    """

  if cause.is_steady { return text }
  """
    {text}
      Replays vary, so it wasn't cut down. The save or the restore may depend on chance or the time.
      {ends_may_be_wrong}
    """
}

fn answer(is_allowed: Bool) -> Str {
  if is_allowed { "allowed" } else { "not allowed" }
}

fn points(first: Size, last: Size) -> Text {
  if first == last { "point {first}" } else { "points {first} to {last}" }
}

fn delay(hidden_for: (Size, Size)) -> Text {
  (fewest, most) = hidden_for
  if most == 0 { return "The damage shows at once." }
  if fewest == most {
    return "The damage stays hidden for {most.with_noun("input", "inputs")}."
  }

  "The damage stays hidden for {fewest} to {most} inputs."
}

fn recipe<Input: Owned + Copy + Shown, Observation: Owned + Shown>(
  trial: Trial<Input>,
  difference: Difference<Observation>,
) -> Text {
  then = if difference.hidden_for == 0 { "observe" } else { "continue with {trial.continuation()}" }
  """
    {trial.saving} at point {trial.save_point}, then {then}.
        uninterrupted: {difference.expected}
        interrupted:   {difference.actual}
    """
}
