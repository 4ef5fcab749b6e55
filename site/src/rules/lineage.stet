// Follows a habit back up the family, from example to example, to care that the player or a sitter
// gave the eldest.
import ./family { Family, Memory }
import ./situation { Question, Situation }

// A trail has one memory's position for each sock, from this generation up to the eldest. This
// finishes one that's been begun, by taking the most similar source at each step.
pub fn finish_trail(memories: [List<Memory>], generation: Int, begun: [Int]) -> List<Int> {
  require 0 < begun.size <= generation + 1
  claim result.size == generation + 1 and result[..begun.size] == begun
  claim if is_trail(memories, generation, begun) { is_trail(memories, generation, result) }

  var trail: List<Int> = begun
  for above in reverse 0..generation + 1 - begun.size {
    memory = memories[above + 1][trail[trail.size - 1]]
    trail.push(most_like(memory.example.situation, memories[above], sources_of(memory)))
  }

  trail
}

// Each memory after the first is one that the choice behind the one before it cites.
spec fn is_trail(memories: [List<Memory>], generation: Int, trail: [Int]) -> Bool {
  0 < trail.size <= generation + 1 <= memories.size and every step in 1..trail.size {
    cites(memories[generation - step + 1], trail[step - 1], trail[step])
  }
}

spec fn cites(own: [Memory], at: Int, source: Int) -> Bool {
  0 <= at < own.size and own[at].choice() is some(choice) and choice.habit.sources.has(source)
}

// Whichever examples the player picks, each memory on the trail exists and shows the same care.
pub proof fn a_trail_shows_one_kind_of_care(
  family: Family,
  generation: Int,
  trail: [Int],
  step: Int,
) {
  require is_trail(family.memories, generation, trail) and 0 < step < trail.size
  claim 0 <= trail[step] < family.memories[generation - step].size
  claim family.memories[generation - step][trail[step]].example.care
    == family.memories[generation - step + 1][trail[step - 1]].example.care
}

pub fn sources_of(memory: Memory) -> List<Int> { memory.choice()?.habit.sources else [] }

// Of two sources that are equally like the situation, this takes the newer.
pub fn most_like(situation: Situation, memories: [Memory], sources: [Int]) -> Int {
  claim sources.has(result)

  best = sources.max_by(at => (likeness(situation, memories[at].example.situation), at))
  best else panic("every habit has a source")
}

fn likeness(one: Situation, other: Situation) -> Int {
  Question.all.count(question => one.answers(question) == other.answers(question))
}
