// Follows a habit back up the family, from example to example, until it reaches the player.
import ./family { Memory }
import ./situation { Question, Situation }

// A trail has one memory's position for each sock, from this generation up to the eldest. This
// finishes one that's been begun, by taking the most similar source at each step.
pub fn finish_trail(memories: [List<Memory>], generation: Int, begun: [Int]) -> List<Int> {
  require 0 < begun.size <= generation + 1

  var trail: List<Int> = begun
  for above in reverse 0..generation + 1 - begun.size {
    memory = memories[above + 1][trail[trail.size - 1]]
    trail.push(most_like(memory.example.situation, memories[above], sources_of(memory)))
  }

  trail
}

pub fn sources_of(memory: Memory) -> List<Int> { memory.choice?.habit.sources else [] }

// Of two sources that are equally like the situation, this takes the newer.
pub fn most_like(situation: Situation, memories: [Memory], sources: [Int]) -> Int {
  claim sources.has(result)

  best = sources.max_by(at => (likeness(situation, memories[at].example.situation), at))
  best else panic("every habit has a source")
}

fn likeness(one: Situation, other: Situation) -> Int {
  Question.all.count(question => one.answers(question) == other.answers(question))
}
