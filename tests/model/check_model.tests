// The slow model of a check. It knows every stretch of a machine, and shares no code with the
// package.
import savecheck { Options, Saving, Stretch }
import ./machines { Machine }
import ./run_model {
  allowed_points, differs, expect_first_difference, interruptions_of, resumes_at,
}

// Of four places, any two that ever behave differently do so within three inputs.
const futures = List.filled_by(27, n => [n / 9, n / 3 % 3, n % 3])

// This is exact, since it tries all of those.
fn is_unsafe(machine: Machine, script: [Int], point: Int, saving: Saving) -> Bool {
  interruptions = interruptions_of(point, saving)
  allowed_points(machine, script).has(Size(point))
    and interruptions.all(((at, _)) => at <= point)
    and futures.any(future => differs(machine, script[..point] + future, interruptions))
}

data Span { saving: Saving, first: Int, last: Int }

fn safe_points(machine: Machine, script: [Int], spans: [Span]) -> List<Size> {
  allowed_points(machine, script)
    .filter(point => not spans.any(span => span.first <= point <= span.last))
}

// Adds each longest run of unsafe points, unless it has no new one.
fn add_spans(machine: Machine, edit spans: List<Span>, script: [Int], saving: Saving) {
  still_safe = safe_points(machine, script, spans)
  points =
    List.filled_by(script.size + 1, point => (point, is_unsafe(machine, script, point, saving)))
  for run in points.chunks_by(each => each.1) {
    if run[0].1 and run.any(each => still_safe.has(Size(each.0))) {
      spans.push(Span { saving, first: run[0].0, last: run[run.size - 1].0 })
    }
  }
}

// The first of every point, every second one, every fourth and so on that damages the script's run.
fn harmful_chain(machine: Machine, script: [Int], points: [Size]) -> List<Size>? {
  for stride in [1, 2, 4, 8] {
    chain = points.filter(point => (points.find(point) else 0) % stride == 0)
    if differs(machine, script, resumes_at(chain)) { return chain }
  }

  none
}

fn expect_stretches(machine: Machine, script: [Int], repeats: Int, found: [Stretch<Int, Int>]) {
  var spans = List<Span>()
  add_spans(machine, edit spans, script, :resume)
  add_spans(machine, edit spans, script, :save_and_continue)
  add_spans(machine, edit spans, script, :resume_repeatedly(savecheck.Repeats(repeats)))
  add_spans(machine, edit spans, script, :save_repeatedly(savecheck.Repeats(repeats)))
  if safe_points(machine, script, spans).first() is some(point) {
    add_spans(machine, edit spans, script, :resume_after([point]))
  }

  // The package may cut a chain down to any of its resumes, as long as each one is needed.
  if harmful_chain(machine, script, safe_points(machine, script, spans)) is some(chain) {
    expect found.size > spans.size
    saving = found[spans.size].saving
    expect saving is :resume_after(earlier)
      and earlier.all(point => chain.has(point))
      and chain.any(last => needs_each(machine, script, earlier + [last]))

    add_spans(machine, edit spans, script, saving)
  }

  if safe_points(machine, script, spans).first() is some(point) {
    add_spans(machine, edit spans, script, :resume_after_saves([point]))
  }

  safe = safe_points(machine, script, spans)
  harms_next = safe.filter(point => {
    allowed_points(machine, script).first_where(later => later > point) is some(next)
      and safe.has(next)
      and is_unsafe(machine, script, next, :resume_after_saves([point]))
  })

  if harms_next is [point, ..] {
    add_spans(machine, edit spans, script, :resume_after_saves([point]))
  }

  expect found.map(each => Span { saving: each.saving, first: each.first, last: each.last })
    == spans
}

fn needs_each(machine: Machine, script: [Int], points: List<Size>) -> Bool {
  points.is_sorted()
    and differs(machine, script, resumes_at(points))
    and not points.any(
      spare => differs(machine, script, resumes_at(points.filter(each => each != spare)))
    )
}

fn expect_failures(machine: Machine, script: [Int], stretch: Stretch<Int, Int>) {
  expect stretch.opened_by == script[..stretch.first].last()
  expect stretch.closed_by == script[stretch.last..].first()
  delays = stretch.failures.map(failure => failure.difference.hidden_for)
  expect stretch.hidden_for().0 == delays.min() and stretch.hidden_for().1 == delays.max()

  for offset, failure in stretch.failures {
    trial = failure.trial
    expect trial.lead_in() == script[..stretch.first + offset]
    expect trial.saving == stretch.saving and failure.is_steady
    expect_first_difference(machine, trial, failure.difference)
    expect savecheck.replay(machine, trial) == failure.difference

    // It follows the script if that shows the damage, and otherwise has no input to spare.
    interruptions = interruptions_of(trial.save_point, trial.saving)
    continuation = trial.continuation()
    if differs(machine, script, interruptions) {
      expect script.starts_with(trial.inputs())
    } else {
      for spare in 0..continuation.size {
        shorter = trial.lead_in() + continuation[..spare] + continuation[spare + 1..]
        expect not differs(machine, shorter, interruptions)
      }
    }
  }
}

// Returns the stretches, once they've been compared.
pub fn compare_with_model(
  machine: Machine,
  scripts: [List<Int>],
  repeats: Int,
) -> List<Stretch<Int, Int>> {
  options = Options { breadth: 27, depth: 3, repeats: savecheck.Repeats(repeats), confirmations: 1 }
  every_input: List<List<Int>> = [[2, 1, 0, 0, 1]]
  report = savecheck.check(machine, scripts, every_input, options)
  faster = Machine { ..machine, can_duplicate: true }
  expect savecheck.check(faster, scripts, every_input, options) == report
  expect report is :safe or (report is :unsafe(stretches) and not stretches.is_empty())

  found = report.stretches()
  expect found.map(stretch => stretch.script).is_sorted()
  for position, script in scripts {
    expect_stretches(machine, script, repeats, found.filter(each => each.script == position))
  }

  for stretch in found {
    expect_failures(machine, scripts[stretch.script], stretch)
    expect_blame(machine, scripts[stretch.script], stretch)
  }

  found
}

// An input is only said to open or close a stretch if the point beyond it was tried, and is safe.
fn expect_blame(machine: Machine, script: [Int], stretch: Stretch<Int, Int>) {
  text = "{savecheck.Report<Int, Int>.unsafe([stretch])}"
  safe = allowed_points(machine, script)
    .filter(point => not is_unsafe(machine, script, point, stretch.saving))
    .map(point => Int(point))

  expect text.contains("Opened by") == safe.has(stretch.first - 1)
  expect text.contains("closed by") == safe.has(stretch.last + 1)
}
