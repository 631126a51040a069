// Computations that misbehave in chosen runs, to see which runs are made and what's made of them.
import savecheck { Computation, Disagreement, Options }

// Counts calls across runs, and says which of them go wrong.
port Glitches {
  on_start() -> Bool
  on_restore() -> Bool
  note_save()
}

shared type Plan {
  bad_starts: List<Int> = [],  // Calls are numbered from 1.
  bad_restores: List<Int> = [],
  cycle: List<Bool> = [false],      // Whether each start goes wrong, over and over.
  drifts_after_saves: Int? = none,  // Every start goes wrong once there have been this many.
  starts: Int = 0,
  saves: Int = 0,
  restores: Int = 0,
}

Plan is Glitches {
  fn on_start(edit self) -> Bool {
    @starts += 1
    @bad_starts.has(@starts)
      or @cycle[@starts % @cycle.size]
      or (@drifts_after_saves is some(limit) and @saves >= limit)
  }

  fn on_restore(edit self) -> Bool {
    @restores += 1
    @bad_restores.has(@restores)
  }

  fn note_save(edit self) { @saves += 1 }
}

// A start or a restore that goes wrong leaves a fault, which only a look shows.
type Action = wait | look
data Gauge { restore_is_broken: Bool = false }
data Needle { has_fault: Bool, shows_fault: Bool = false }

Gauge is Computation {
  fn start(self) -> Needle { Needle { has_fault: Glitches.on_start() } }

  fn step(self, edit needle: Needle, action: Action) {
    if action == :look { needle.shows_fault = needle.has_fault }
  }

  fn save(self, edit needle: Needle) -> Needle {
    Glitches.note_save()
    needle
  }

  fn restore(self, saved: Needle) -> Needle {
    has_fault = Glitches.on_restore() or saved.has_fault or @restore_is_broken
    Needle { ..saved, has_fault }
  }

  fn observe(self, needle: Needle) -> Bool { needle.shows_fault }
}

const scripts_only = Options { breadth: 0 }

const faulty_look = Disagreement<Action, Bool> {
  inputs: [:look],
  first: :observed(false),
  second: :observed(true),
}

test "a drift after the very last save withdraws the findings, whichever script shows it" {
  gauge = Gauge { restore_is_broken: each(false, true) }
  var scripts: List<List<Action>> = [[:wait], [:wait], [:wait]]
  scripts[each(0..3)] = [:look]

  var steady = Plan {}
  with Glitches = edit steady {
    report = savecheck.check(gauge, scripts, options: scripts_only)
    expect if gauge.restore_is_broken { report is :unsafe(_) } else { report is :safe }
  }

  with Glitches = Plan { drifts_after_saves: steady.saves } {
    expect savecheck.check(gauge, scripts, options: scripts_only) == :nondeterministic(faulty_look)
  }
}

test "a difference is replayed exactly as often as the options say" {
  options = Options { ..scripts_only, confirmations: each(1, 2, 3, 11) }

  // The first restore finds the difference, and each replay makes one more.
  with Glitches = Plan { bad_restores: [1, 1 + options.confirmations] } {
    report = savecheck.check(Gauge {}, [[:look]], options: options)
    expect report.failures() is [failure]
      and failure.trial.save_point == 0
      and failure.is_steady == (options.confirmations == 1)
  }

  // The restore after those isn't a replay, so its difference has to repeat for itself.
  with Glitches = Plan { bad_restores: [1, 2 + options.confirmations] } {
    expect savecheck.check(Gauge {}, [[:look]], options: options) is :inconclusive(_, _)
  }
}

expect Options {}.confirmations == 8

test "each replay is made beside a new uninterrupted run, which has to agree" {
  // Two runs make the baseline and a third finds the difference. Then they come in pairs.
  replay = each(0..11)
  with Glitches = Plan { bad_starts: [4 + 2 * replay] } {
    options = Options { ..scripts_only, confirmations: 11 }
    expect savecheck.check(Gauge { restore_is_broken: true }, [[:look]], options: options)
      == :nondeterministic(faulty_look)
  }
}

test "a run that had gone wrong before it was saved isn't blamed on the save" {
  // The fifth run is saved just after its look, and the seventh would replay it.
  with Glitches = Plan { bad_starts: [5, 7] } {
    expect savecheck.check(Gauge {}, [[:look]], options: scripts_only)
      == :nondeterministic(faulty_look)
  }
}

test "runs that take turns to go wrong aren't blamed on the save" {
  // Only a continuation looks, so the script's own runs agree.
  with Glitches = Plan { cycle: [true, false] } {
    expect savecheck.check(Gauge {}, [[:wait]], [[:look]], scripts_only) is :nondeterministic(_)
  }
}

test "runs that go wrong in any short cycle aren't blamed on the save" {
  for period in 2..=8 {
    for pattern in 1..(1 << period) - 1 {
      with Glitches = Plan { cycle: List.filled_by(period, at => (pattern >> at) % 2 == 1) } {
        expect savecheck.check(Gauge {}, [[]], [[:look]], scripts_only) is not :unsafe(_)
      }
    }
  }
}

// A restore that goes wrong shows at once.
data Flicker {}

Flicker is Computation {
  fn start(self) -> Bool { false }
  fn step(self, edit _is_lit: Bool, _action: Action) {}
  fn save(self, edit is_lit: Bool) -> Bool { is_lit }
  fn restore(self, is_lit: Bool) -> Bool { Glitches.on_restore() or is_lit }
  fn observe(self, is_lit: Bool) -> Bool { is_lit }
}

test "one bad restore is inconclusive, in whichever part of the search it falls" {
  scripts: List<List<Action>> = [[:wait, :wait, :wait], [:wait]]
  options = Options { breadth: 1, depth: 2 }
  var steady = Plan {}
  with Glitches = edit steady {
    expect savecheck.check(Flicker {}, scripts, options: options) is :safe
  }

  for restore in 1..=steady.restores {
    with Glitches = Plan { bad_restores: [restore] } {
      expect savecheck.check(Flicker {}, scripts, options: options)
          is :inconclusive(trial, difference)
        and difference.actual == :observed(true)
        and trial.continuation().is_empty()
    }
  }
}

// Its save always forgets the charge, which only a look shows. A restore may also flicker.
data Capacitor {}
data Plates { is_charged: Bool, shows_charge: Bool = false, is_lit: Bool = false }

Capacitor is Computation {
  fn start(self) -> Plates { Plates { is_charged: true } }

  fn step(self, edit plates: Plates, action: Action) {
    if action == :look { plates.shows_charge = plates.is_charged }
    plates.is_charged = false
  }

  fn save(self, edit plates: Plates) -> Bool { plates.shows_charge }

  fn restore(self, shows_charge: Bool) -> Plates {
    Plates { is_charged: false, shows_charge, is_lit: Glitches.on_restore() }
  }

  fn observe(self, plates: Plates) -> (Bool, Bool) { (plates.shows_charge, plates.is_lit) }
}

test "one bad restore doesn't hide a loss that a script shows" {
  scripts: List<List<Action>> = [[:look], [:wait]]
  var steady = Plan {}
  with Glitches = edit steady {
    _ = savecheck.check(Capacitor {}, scripts, options: scripts_only)
  }

  for restore in 1..=steady.restores {
    with Glitches = Plan { bad_restores: [restore] } {
      found = savecheck.check(Capacitor {}, scripts, options: scripts_only).stretches()
      expect found.map(each => (each.script, each.first, each.last)) == [(0, 0, 0)]
      expect found[0].saving == :resume
    }
  }
}

test "after a difference that doesn't repeat, the other continuations are still tried" {
  // The script's own run has the first restore, and the first continuation has the second.
  with Glitches = Plan { bad_restores: [2] } {
    report = savecheck.check(Capacitor {}, [[]], [[:wait], [:look]], scripts_only)
    expect report.failures() is [failure] and failure.trial.saving == :resume
  }
}

test "a loss that has been seen isn't dropped for one bad restore while it's cut down" {
  // The second restore shows the loss, and the third is for the same trial with no continuation.
  with Glitches = Plan { bad_restores: [3] } {
    report = savecheck.check(Capacitor {}, [[]], [[:look]], scripts_only)
    expect report.stretches().map(each => each.saving) == [:resume]
  }
}
