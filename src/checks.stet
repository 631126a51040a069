// A whole check. It searches each script, and makes sure that nothing outside changed meanwhile.

import ./computations { Computation }
import ./continuations
import ./findings
import ./forks { Fork }
import ./harder_look
import ./meaning { is_plain }
import ./options { Count, Options }
import ./probing { Prober }
import ./reports { Report }
import ./search { Search }
import ./surveys { Disagreement, is_with_itself }

// A check that's over, with the runs that it keeps in order to notice an outside change.
pub type Checked<C: Computation> {
  pub report: Report<C.Input, C.Observation>,
  ends: List<Fork<C>>,
  searches: List<Search<C>>,
}

// Whether its report's failures are real, and all that it has kept is what those runs show.
pub spec fn Checked.is_sound(self, computation: C) -> Bool {
  is_plain(computation)
    and (every stretch in @report.stretches() { findings.is_real(computation, stretch) })
    and (every fork in @ends { fork.is_true(computation) })
    and every search in @searches {
      identical(search.prober.computation, computation) and search.is_sound()
    }
}

pub fn check<C: Computation>(
  computation: C,
  scripts: [List<C.Input>],
  given: [List<C.Input>],
  options: Options,
) -> Checked<C> fails Disagreement<C.Input, C.Observation> {
  claim if is_plain(computation) and succeeds {
    every stretch in result.report.stretches() {
      stretch.script < scripts.size
        and findings.is_true(computation, scripts[stretch.script], stretch)
    }
  }

  claim if is_plain(computation) and succeeds {
    every position, script in scripts {
      every point in 0..=script.size {
        if meaning.script_shows_loss(computation, script, point, options.repeats) {
          any stretch in result.report.stretches() {
            stretch.script == position and stretch.first <= point <= stretch.last
          }
        }
      }
    }
  }

  claim if is_plain(computation) and succeeds { result.is_sound(computation) }
  claim if succeeds { result.report is not :nondeterministic(_) }
  claim if is_plain(computation) and fails found { is_with_itself(found) }

  var searches = prepare(computation, scripts, given, options)
  ends = forks_at_ends(computation, searches)
  for done, edit search in searches {
    invariant searches.size == scripts.size and every position, each in searches {
      each.position == position
        and identical(each.prober.script[..], scripts[position])
        and identical(each.prober.computation, computation)
        and each.prober.options == options
        and if is_plain(computation) {
          each.is_sound() and (position >= done or each.has_missed_nothing())
        }
    }

    run(edit search)
  }

  checked = Checked { report: report_of(searches), ends, searches }
  checked.rerun(computation)
  checked
}

// Returns a search for each script, which hasn't been run yet.
fn prepare<C: Computation>(
  computation: C,
  scripts: [List<C.Input>],
  given: [List<C.Input>],
  options: Options,
) -> List<Search<C>> fails Disagreement<C.Input, C.Observation> {
  from computation
  claim if succeeds {
    result.size == scripts.size and every position, each in result {
      each.position == position
        and identical(each.prober.script[..], scripts[position])
        and identical(each.prober.computation, computation)
        and each.prober.options == options
        and if is_plain(computation) { each.is_sound() }
    }
  }

  claim if is_plain(computation) and fails found { is_with_itself(found) }

  batches = continuations.for_each_script(scripts, given, options)
  var searches = List<Search<C>>()
  for position, script in scripts {
    prober = probing.begin(computation, script, batches[position], options)
    searches.push(Search { position, prober })
  }

  if not searches.any(search => search.prober.survey.is_allowed.has(true)) {
    panic("no point allows saving, in any script, so nothing would be checked")
  }

  searches
}

// Searches one script, and looks harder if its runs varied.
fn run<C: Computation>(edit search: Search<C>) {
  claim if (old search).is_sound() and succeeds { search.is_sound() }
  claim if (old search).is_sound() and succeeds { search.has_missed_nothing() }
  claim if (old search).is_sound() and fails found { is_with_itself(found) }

  search.try_savings(known: [])
  if search.prober.has_varied { harder_look.search_again(edit search) }
}

// Runs that agree when they're made together may still depend on a slow clock, or on something that
// the search left behind. The scripts come last, since a fork isn't observed on its way there.
pub fn Checked.rerun(self, computation: C) fails Disagreement<C.Input, C.Observation> {
  claim if @is_sound(computation) and fails found { is_with_itself(found) }

  for fork in @ends { fork.rerun(computation) }
  for search in @searches {
    for fork in search.prober.reported_forks { fork.rerun(computation) }
  }

  for search in @searches {
    search.prober.survey.rerun(computation, search.prober.script)
  }
}

// Whether a script's interrupted runs have been seen to vary.
pub fn Checked.has_varied(self, script: Size) -> Bool { @searches[script].prober.has_varied }

// The number of replays that a script's failures and causes have to repeat in, to be steady.
pub fn Checked.replays_due(self, script: Size) -> Count { @searches[script].prober.replays_due() }

// The nearest earlier point of a script that allows saving.
pub fn Checked.allowed_before(self, script: Size, point: Size) -> Size? {
  @searches[script].prober.survey.allowed_before(point)
}

// Goes on with the check, as if it had seen these scripts' interrupted runs vary.
pub fn Checked.note_variation(edit self, computation: C, scripts: [Size])
    fails Disagreement<C.Input, C.Observation> {
  claim if (old self).is_sound(computation) and succeeds { @is_sound(computation) }
  claim if succeeds { @report is not :nondeterministic(_) }
  claim if (old self).is_sound(computation) and fails found { is_with_itself(found) }

  for edit search in @searches {
    if search.prober.has_varied or not scripts.has(search.position) { continue }
    search.prober.has_varied = true
    harder_look.search_again(edit search)
  }

  @report = report_of(@searches)
  @rerun(computation)
}

fn report_of<C: Computation>(searches: [Search<C>]) -> Report<C.Input, C.Observation> {
  claim identical(result.stretches(), searches.flat_map(search => search.stretches))
  claim result is not :nondeterministic(_)

  stretches = searches.flat_map(search => search.stretches)
  if not stretches.is_empty() { return :unsafe(stretches) }
  for search in searches {
    if search.prober.last_fluke is some((trial, difference)) {
      return :inconclusive(trial, difference)
    }
  }

  :safe
}

// Runs every continuation from each script's first and last points. All have the same first one,
// so the continuations that they share are only run from there once.
fn forks_at_ends<C: Computation>(computation: C, searches: [Search<C>]) -> List<Fork<C>> {
  spec is_ready = every each in searches {
    identical(each.prober.computation, computation) and each.prober.is_ready()
  }

  claim if is_ready and succeeds {
    every fork in result { fork.is_true(computation) }
  }

  claim if is_ready and fails found { is_with_itself(found) }

  var ends = List<Fork<C>>()
  for position, search in searches {
    Prober { script, survey, batches, .. } = search.prober
    points: List<Size> = if script.is_empty() { [0] } else { [0, script.size] }
    for point in points {
      for batch in batches {
        if batch.is_shared and point == 0 and position > 0 { continue }
        ends.push(forks.make(computation, script, survey, point, batch.continuations))
      }
    }
  }

  ends
}
