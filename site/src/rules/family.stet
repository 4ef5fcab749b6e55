// A line of socks, in which each one cares for the next. Generation 0 is the player's own pet.
import ./habits { Answer, Habit, Habits, are_true_of }
import ./learning { cites_what_fits, is_taught_by, learn }
import ./situation { Care, Example, Situation }

// Argyle, Bobbin and Tuft are the tiny caregivers. Lint is only there for Tuft to care for.
pub const caregiver_count = 3
pub const full_family = caregiver_count + 1

// An occasion that has no hour is a game of make-believe, at bedtime.
pub data Occasion { day: Int, hour: Int? }

// How a sock came to do something. `examples_seen` is how long its own history was at the time.
pub data Choice { habit: Habit, reasons: List<Answer>, examples_seen: Int }

// Who gave some care. A sock is always the one directly above, and goes by its habits.
pub type Giver = player | sitter | sock(Choice)

// Care that a sock received.
pub data Memory { example: Example, occasion: Occasion, giver: Giver }

pub fn Memory.choice(self) -> read Choice? {
  if @giver is :sock(choice) { choice } else { none }
}

pub type Family { pub readonly memories: List<List<Memory>> }
  claim @memories.size > 0
  // Everything that a younger sock has ever received was the habit of the sock directly above it.
  claim every generation in 1..@memories.size {
    every memory in @memories[generation] { comes_from(memory, @memories[generation - 1]) }
  }
  claim every memory in @memories[0] { memory.giver is :player | :sitter }
  claim every method { forgets_nothing(old @memories, @memories) }

// Every sock is still there, and still has each of its memories, unchanged and in the same place.
pub spec fn forgets_nothing(before: [List<Memory>], after: [List<Memory>]) -> Bool {
  before.size <= after.size and every generation, own in before {
    own.size <= after[generation].size and after[generation][..own.size] == own
  }
}

// The care is what the caregiver chose, going by nothing but its own memories up to then.
spec fn comes_from(memory: Memory, caregiver: [Memory]) -> Bool {
  choice = memory.choice() else return false
  if not 0 < choice.examples_seen <= caregiver.size { return false }
  history = examples_in(caregiver[..choice.examples_seen])
  choice.habit.care == memory.example.care
    and follows_from(choice, history, memory.example.situation)
}

// The habit and its reasons are those of the tree that this history grows. The reasons are true,
// and the habit cites the examples that fit them, all of which show the same care.
spec fn follows_from(choice: Choice, history: [Example], situation: Situation) -> Bool {
  history.size > 0
    and choice.examples_seen == history.size
    and choice.habit == learn(history).habit_for(situation)
    and choice.reasons == learn(history).reasons_for(situation)
    and are_true_of(choice.reasons, situation)
    and is_taught_by(choice.habit, history)
    and cites_what_fits(choice.habit, choice.reasons, history)
}

// The memories of each sock that has a smaller one to care for, or would go on to adopt one.
pub fn caregivers_in(memories: [List<Memory>]) -> [List<Memory>] {
  memories[..min(memories.size, caregiver_count)]
}

pub fn examples_in(memories: [Memory]) -> List<Example> {
  // Every memory is learned from, even one of make-believe or of nothing being done.
  claim result.size == memories.size
    and every at, memory in memories { result[at] == memory.example }

  memories.map(memory => memory.example)
}

// A sock that has never been cared for has no habits.
pub fn habits_from(memories: [Memory]) -> Habits? {
  claim if memories.is_empty() { result is none } else { result == learn(examples_in(memories)) }

  if memories.is_empty() { return none }
  learn(examples_in(memories))
}

pub fn Family.new() -> Family { Family { memories: [[]] } }

pub fn Family.size(self) -> Int { @memories.size }

// The youngest sock takes in a smaller one, who inherits nothing.
pub fn Family.adopt(edit self) {
  claim @memories == old @memories + [[]]

  @memories.push([])
}

// The giver cares for the eldest sock, and then each sock in turn cares for the one below it.
pub fn Family.tend(
  edit self,
  occasion: Occasion,
  situations: [Situation],
  care: Care,
  giver: Giver,
) {
  require situations.size == @memories.size
  proved require giver is :player | :sitter
  claim is_round(old @memories, @memories, occasion, situations, care)
  claim @memories[0].last()?.giver == giver

  example = Example { situation: situations[0], care }
  @memories[0].push(Memory { example, occasion, giver })
  for generation in 1..situations.size {
    memory = care_from(@memories[generation - 1], situations[generation], occasion)
    @memories[generation].push(memory)
  }
}

// The player acts out a scene with the eldest, and then each sock acts it out with the next.
pub fn Family.act_out(edit self, day: Int, scene: Example) {
  claim is_round(
    old @memories,
    @memories,
    Occasion { day, hour: none },
    List.filled(@memories.size, scene.situation),
    scene.care,
  )
  claim every own in @memories { own.last()?.example == scene }
  claim @memories[0].last()?.giver == :player

  situations = List.filled(@size(), scene.situation)
  @tend(Occasion { day, hour: none }, situations, scene.care, :player)
  prove every generation in 0..@memories.size {
    @memories[generation].last()?.example == scene
  } by {
    a_shared_scene_is_handed_down(self, scene, generation)
  }
}

// Every sock keeps what it remembered and gains one memory, even when nothing is done for it. Each
// caregiver goes by all that it has received, including what it was given just now.
pub spec fn is_round(
  before: [List<Memory>],
  after: [List<Memory>],
  occasion: Occasion,
  situations: [Situation],
  care: Care,
) -> Bool {
  if before.is_empty() or after.size != before.size or situations.size != before.size {
    return false
  }

  after[0].last()?.example.care == care
    and every generation in 0..after.size {
      gained(before[generation], after[generation], occasion, situations[generation])
    }
    and every generation in 1..after.size {
      after[generation].last()?.choice()?.examples_seen == after[generation - 1].size
    }
}

spec fn gained(
  before: [Memory],
  after: [Memory],
  occasion: Occasion,
  situation: Situation,
) -> Bool {
  after.size == before.size + 1
    and after[..before.size] == before
    and after[before.size].occasion == occasion
    and after[before.size].example.situation == situation
}

fn care_from(caregiver: [Memory], situation: Situation, occasion: Occasion) -> Memory {
  proved require caregiver.size > 0
  claim comes_from(result, caregiver) and result.example.situation == situation

  choice = choose(caregiver, situation)
  Memory { example: Example { situation, care: choice.habit.care }, occasion, giver: :sock(choice) }
}

// What a sock with these memories would do.
pub fn choose(memories: [Memory], situation: Situation) -> Choice {
  require memories.size > 0
  claim follows_from(result, examples_in(memories), situation)

  habits = learn(examples_in(memories))
  Choice {
    habit: habits.habit_for(situation),
    reasons: habits.reasons_for(situation),
    examples_seen: memories.size,
  }
}

// If all the socks were in one situation in the latest round, each got just what the eldest did.
pub proof fn a_shared_scene_is_handed_down(family: Family, example: Example, generation: Int) {
  require 0 <= generation < family.memories.size
  require family.memories[0].last()?.example == example
  require every own in family.memories { own.last()?.example.situation == example.situation }
  require every below in 1..family.memories.size {
    family.memories[below].last()?.choice()?.examples_seen == family.memories[below - 1].size
  }

  claim family.memories[generation].last()?.example == example

  if generation > 0 {
    a_shared_scene_is_handed_down(family, example, generation - 1)
  }
}

// However far down the line a sock is, it only ever gets care that the eldest was once given.
pub proof fn all_care_goes_back_to_the_eldest(family: Family, generation: Int, at: Int) {
  require 0 <= generation < family.memories.size and 0 <= at < family.memories[generation].size
  claim any given in family.memories[0] {
    given.example.care == family.memories[generation][at].example.care
  }

  if generation > 0 and family.memories[generation][at].choice() is some(choice) {
    all_care_goes_back_to_the_eldest(family, generation - 1, choice.habit.sources[0])
  }
}

// It doesn't matter who gave two socks their examples, or why, or when. The page draws the same
// tree for both, and they make the same choices for the same reasons.
pub proof fn same_history_same_habits(one: [Memory], other: [Memory], situation: Situation) {
  require one.size == other.size
  require every at, memory in one { memory.example == other[at].example }
  claim habits_from(one) == habits_from(other)
  claim if one.size > 0 { choose(one, situation) == choose(other, situation) }
}
