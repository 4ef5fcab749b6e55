// A day's score. The quilt shows it, and the win depends on it.
import ./family { Memory }
import ./needs { is_met, is_right }

// A sock's memories of one day, hour by hour, without the make-believe.
pub fn daytime(memories: [Memory], day: Int) -> List<Memory> {
  claim result == moments_of(memories, day)

  memories.filter(memory => memory.occasion.day == day and memory.occasion.hour is not none)
}

pub fn needs_met(memories: [Memory], day: Int) -> Int {
  claim result == moments_of(memories, day).count(memory => is_right(memory.example))

  daytime(memories, day).count(memory => is_met(memory.example))
}

pub spec fn moments_of(memories: [Memory], day: Int) -> [Memory] {
  memories.filter(memory => is_moment_of(memory, day))
}

spec fn is_moment_of(memory: Memory, day: Int) -> Bool {
  memory.occasion.hour is not none and memory.occasion.day == day
}

// A sock has one memory for each of the first `hours` of this day, in order, and none from later.
pub spec fn is_up_to(memories: [Memory], day: Int, hours: Int) -> Bool {
  moments_of(memories, day).size == hours
    and every hour, memory in moments_of(memories, day) { memory.occasion.hour == hour }
    and every memory in memories { memory.occasion.day <= day }
}

pub spec fn was_let_down(memories: [Memory], day: Int) -> Bool {
  any memory in memories { is_moment_of(memory, day) and not is_right(memory.example) }
}
