// A small game, which knows nothing of the checker. Its save has one mistake.
import json { Json }

pub type Move = walk | rest | eat_mushroom | drink_antidote

pub data Hero { room: Int = 0, health: Int = 10, turns_until_sick: Int = 0 }

// A mushroom makes the hero sick four turns later, unless an antidote comes first.
pub fn Hero.play(edit self, move: Move) {
  if @turns_until_sick > 0 {
    @turns_until_sick -= 1
    if @turns_until_sick == 0 { @health -= 4 }
  }

  match move {
    :walk => @room += 1
    :rest => @health += 1
    :eat_mushroom => @turns_until_sick = 4
    :drink_antidote => @turns_until_sick = 0
  }
}

data SaveFile { room: Int, health: Int }  // It forgets the mushroom.
SaveFile is Json

pub fn Hero.save(self) -> Text { json.encode(SaveFile { room: @room, health: @health }) }

pub fn load(saved: Str) -> Hero {
  SaveFile { room, health } = json.decode<SaveFile>(saved)
  Hero { room, health }
}
