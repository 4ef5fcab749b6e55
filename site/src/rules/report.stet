// How well the socks are doing. This is for the player's eyes, and the socks never learn from it.
import ./habits { Habits }
import ./needs { need_in }
import ./situation { Situation, all_situations }

// The situations in which these habits give the wrong care.
pub fn blind_spots(habits: Habits) -> List<Situation> {
  all_situations.filter(situation => habits.habit_for(situation).care != need_in(situation).care)
}
