// What the player is looking into: a sock's diary, the reason for a habit, or both.
import ./rules/family { Memory }
import ./rules/habits { Answer, Habit }
import ./showing

// This is about a habit of the sock in `generation`, and perhaps about one `deed` that came of it.
// It keeps its own copy of the memories, since another tab may start the game over meanwhile.
pub data Inquiry {
  memories: List<List<Memory>>,
  generation: Int,
  habit: Habit,
  reasons: List<Answer>,
  deed: Memory?,
}

pub var current: Inquiry? = none
pub var diary_generation: Int? = none
pub live is_open = @current is not none or @diary_generation is not none

pub fn ask_about_habit(generation: Int, habit: Habit, reasons: [Answer], deed: Memory? = none) {
  @current = Inquiry { memories: showing.memories, generation, habit, reasons, deed }
}

// The generation is that of the sock who has this memory.
pub fn ask_about_memory(generation: Int, memory: Memory) {
  choice = memory.choice() else return
  ask_about_habit(generation - 1, choice.habit, choice.reasons, deed: copy memory)
}

pub fn close() { @current = none }

pub fn open_diary(generation: Int) { @diary_generation = generation }

pub fn close_diary() { @diary_generation = none }
