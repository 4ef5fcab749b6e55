// The five rescues, and the family that a sitter has muddled for each. That isn't the sitter whom
// the player calls, who is in game.stet.
import json { Json }
import ./family { Family, Memory }
import ./game { Game }
import ./needs { need_in }
import ./situation { Care, Situation }

// Par is the fewest scenes that can put a family right.
pub table Rescue      | title: Str            | last_day: Int | par: Int {
  good_intentions     | "Good intentions"     | 3             | 8
  early_to_bed        | "Early to bed"        | 3             | 11
  never_a_dull_moment | "Never a dull moment" | 4             | 14
  under_the_covers    | "Under the covers"    | 4             | 19
  cat_person          | "Cat person"          | 5             | 23
}

pub Rescue is Json

// The sitter gives the right care, except for one habit.
fn sitters_care(rescue: Rescue, situation: Situation) -> Care {
  match rescue {
    :early_to_bed if situation.is_dark => :tuck_in
    :never_a_dull_moment if situation.signal == :humming => :play
    :under_the_covers if situation.is_stormy => :nothing
    :cat_person if situation.has_cat => :feed
    else => need_in(situation).care
  }
}

spec fn is_sitters_work(rescue: Rescue, memory: Memory) -> Bool {
  memory.giver == :sitter and memory.example.care == sitters_care(rescue, memory.example.situation)
}

// The sitter plays an ordinary game, without any make-believe, up to the bedtime of its last day.
pub fn left_by_sitter(rescue: Rescue) -> Family {
  claim result.memories.size == min(rescue.last_day, 4)
  claim every own in result.memories { own.size > 0 }
  claim every memory in result.memories[0] { is_sitters_work(rescue, memory) }

  var game = Game()
  while game.day < rescue.last_day or game.phase != :bedtime {
    match game.phase {
      :asking => game.give_as_sitter(sitters_care(rescue, game.situations()[0]))
      :bedtime => game.play(:sleep)
      else => game.play(:go_on)
    }
  }

  game.family
}
