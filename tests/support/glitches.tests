// Computations that misbehave in chosen runs, to see which runs are made and what's made of them.
import savecheck { Computation, Disagreement, Options }

// Counts calls across runs, and says which of them go wrong.
pub port Glitches {
  on_start() -> Bool
  on_restore() -> Bool
  note_save()
}

pub shared type Plan {
  pub bad_starts: List<Int> = [],  // Calls are numbered from 1.
  pub bad_restores: List<Int> = [],
  pub cycle: List<Bool> = [false],      // Whether each start goes wrong, over and over.
  pub drifts_after_saves: Int? = none,  // Every start goes wrong once there have been this many.
  pub starts: Int = 0,
  pub saves: Int = 0,
  pub restores: Int = 0,
}

pub Plan is Glitches {
  fn on_start(edit self) -> Bool {
    @starts += 1
    @bad_starts.has(@starts)
      or @cycle[@starts % @cycle.size]
      or (@drifts_after_saves is some(limit) and @saves >= limit)
  }

  fn on_restore(edit self) -> Bool {
    @restores += 1
    @bad_restores.has(@restores)
  }

  fn note_save(edit self) { @saves += 1 }
}

// A start or a restore that goes wrong leaves a fault, which only a look shows.
pub type Action = wait | look
pub data Gauge { restore_is_broken: Bool = false }
pub data Needle { has_fault: Bool, shows_fault: Bool = false }

pub Gauge is Computation {
  fn start(self) -> Needle { Needle { has_fault: Glitches.on_start() } }

  fn step(self, edit needle: Needle, action: Action) {
    if action == :look { needle.shows_fault = needle.has_fault }
  }

  fn save(self, edit needle: Needle) -> Needle {
    Glitches.note_save()
    needle
  }

  fn restore(self, saved: Needle) -> Needle {
    has_fault = Glitches.on_restore() or saved.has_fault or @restore_is_broken
    Needle { ..saved, has_fault }
  }

  fn observe(self, needle: Needle) -> Bool { needle.shows_fault }
}

// A restore that goes wrong shows at once.
pub data Flicker {}

pub Flicker is Computation {
  fn start(self) -> Bool { false }
  fn step(self, edit _is_lit: Bool, _action: Action) {}
  fn save(self, edit is_lit: Bool) -> Bool { is_lit }
  fn restore(self, is_lit: Bool) -> Bool { Glitches.on_restore() or is_lit }
  fn observe(self, is_lit: Bool) -> Bool { is_lit }
}

// Its save always forgets the charge, which only a look shows. A restore may also flicker.
pub data Capacitor {}
pub data Plates { is_charged: Bool, shows_charge: Bool = false, is_lit: Bool = false }

pub Capacitor is Computation {
  fn start(self) -> Plates { Plates { is_charged: true } }

  fn step(self, edit plates: Plates, action: Action) {
    if action == :look { plates.shows_charge = plates.is_charged }
    plates.is_charged = false
  }

  fn save(self, edit plates: Plates) -> Bool { plates.shows_charge }

  fn restore(self, shows_charge: Bool) -> Plates {
    Plates { is_charged: false, shows_charge, is_lit: Glitches.on_restore() }
  }

  fn observe(self, plates: Plates) -> (Bool, Bool) { (plates.shows_charge, plates.is_lit) }
}

pub const scripts_only = Options { breadth: 0 }

pub const faulty_look = Disagreement<Action, Bool> {
  inputs: [:look],
  first: :observed(false),
  second: :observed(true),
}
