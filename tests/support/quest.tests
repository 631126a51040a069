// A game whose save can have several mistakes at once. Only the hero's health is observed.
import savecheck { Computation, Problem }

pub type Deed =
  | walk
  | poison
  | cure
  | shield
  | unshield
  | attack
  | key
  | unlock
  | enter
  | fight
  | flee

pub type Mistake =
  | forgets_timer
  | forgets_shield
  | forgets_door
  | no_room_for_shield
  | fails_in_fight
  | panics_in_fight

pub data Quest { mistakes: List<Mistake>, can_duplicate: Bool = false }

pub data Hero {
  health: Int = 100,
  timer: Int = 0,
  has_shield: Bool = false,
  has_key: Bool = false,
  is_door_open: Bool = false,
  is_fighting: Bool = false,
}

pub Quest is Computation {
  fn start(self) -> Hero { Hero {} }

  fn step(self, edit hero: Hero, deed: Deed) {
    if hero.timer > 0 {
      hero.timer -= 1
      if hero.timer == 0 { hero.health -= 10 }
    }

    match deed {
      :walk => {}
      :poison => hero.timer = 3
      :cure => hero.timer = 0
      :shield => hero.has_shield = true
      :unshield => hero.has_shield = false
      :attack => hero.health -= if hero.has_shield { 1 } else { 5 }
      :key => hero.has_key = true
      :unlock => if hero.has_key { hero.is_door_open = true }
      :enter => if hero.is_door_open { hero.health += 20 }
      :fight => hero.is_fighting = true
      :flee => hero.is_fighting = false
    }
  }

  fn save(self, edit hero: Hero) -> Hero {
    var saved = hero
    for mistake in @mistakes {
      match mistake {
        :forgets_timer => saved.timer = 0
        :forgets_shield => saved.has_shield = false
        :forgets_door => saved.is_door_open = false
        :no_room_for_shield => if hero.has_shield { fail Problem("no room") }
        :fails_in_fight => if hero.is_fighting { fail Problem("in a fight") }
        :panics_in_fight => if hero.is_fighting { panic("saved in a fight") }
      }
    }

    saved
  }

  fn restore(self, saved: Hero) -> Hero { saved }
  fn observe(self, hero: Hero) -> Int { hero.health }

  fn duplicate(self, hero: Hero) -> Hero? {
    if @can_duplicate { hero } else { none }
  }
}
