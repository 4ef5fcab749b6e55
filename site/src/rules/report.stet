// How well the socks are doing. This is for the player's eyes, and the socks never learn from it.
import ./family { caregivers_in, habits_from }
import ./game { Game }
import ./habits { Habits }
import ./needs { is_met, is_right, need_in }
import ./situation { Example, Situation, all_situations, every_situation_is_listed }

// The situations in which these habits give the wrong care.
pub fn blind_spots(habits: Habits) -> List<Situation> {
  claim every situation: Situation {
    result.has(situation) != is_right(Example { situation, care: habits.habit_for(situation).care })
  }

  proof every_situation_is_listed()
  all_situations.filter(situation => habits.habit_for(situation).care != need_in(situation).care)
}

// The situations that went wrong today, and that some caregiver would still get wrong. A sock may
// have outgrown its mistake by bedtime, but the one below it will still have the bad example.
pub fn muddles(game: Game) -> List<Situation> {
  still_wrong =
    caregivers_in(game.family.memories).filter_map(own => habits_from(own)).flat_map(blind_spots)
  var found = List<Situation>()
  for memories in game.family.memories {
    for memory in memories {
      if memory.occasion.day != game.day or is_met(memory.example) { continue }
      situation = memory.example.situation
      if still_wrong.has(situation) and not found.has(situation) { found.push(situation) }
    }
  }

  found
}

pub data Quirk { generation: Int, situation: Situation }

// Something that the youngest imperfect caregiver would still get wrong.
pub fn last_quirk(game: Game) -> Quirk? {
  for generation, memories in reverse caregivers_in(game.family.memories) {
    habits = habits_from(memories) else continue
    if blind_spots(habits).first() is some(situation) { return Quirk { generation, situation } }
  }

  none
}
