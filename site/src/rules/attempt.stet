// One try at putting a sitter's family right.
import ./family { Family, caregiver_count, caregivers_in, examples_in }
import ./learning { last_words, learn }
import ./needs { is_met, is_right }
import ./report { blind_spots }
import ./rescues { Rescue, left_by_sitter }
import ./situation { Example, Situation, all_situations }

pub type Attempt {
  pub readonly rescue: Rescue,
  pub readonly family: Family,
  pub readonly scenes: List<Example>,
  pub readonly is_done: Bool,
}
  // Each sock has the examples that it was left with, and then every scene, just as it was staged.
  claim @family.memories.size == left_by_sitter(@rescue).memories.size
  claim every generation, own in left_by_sitter(@rescue).memories {
    examples_in(@family.memories[generation]) == examples_in(own) + @scenes
  }
  // The sitter is named for just the examples that came before the player's scenes.
  claim every at, memory in @family.memories[0] {
    (memory.giver == :sitter) == (at < @family.memories[0].size - @scenes.size)
  }
  claim @is_done == all_three_are_right(@family)
  claim @is_done == is_rescued_by(@rescue, @scenes)

// Argyle, Bobbin and Tuft would each give the right care in every situation.
spec fn all_three_are_right(family: Family) -> Bool {
  family.memories.size >= 3
    and every generation in 0..3 { is_always_right(examples_in(family.memories[generation])) }
}

// They would, if they had these scenes after what the sitter left them with.
pub spec fn is_rescued_by(rescue: Rescue, scenes: [Example]) -> Bool {
  every generation in 0..3 {
    is_always_right(examples_in(left_by_sitter(rescue).memories[generation]) + scenes)
  }
}

spec fn is_always_right(history: [Example]) -> Bool {
  0 < history.size <= Size.max_items() and every situation: Situation {
    is_right(Example { situation, care: learn(history).habit_for(situation).care })
  }
}

pub fn Attempt.new(rescue: Rescue) -> Attempt {
  claim result.rescue == rescue and result.family == left_by_sitter(rescue)
  claim result.scenes.is_empty()

  family = left_by_sitter(rescue)
  Attempt { rescue, family, scenes: [], is_done: is_put_right(family) }
}

pub fn Attempt.act_out(edit self, scene: Example) {
  // Every scene counts, until the first one that puts the family right.
  claim if old @is_done { identical(self, old self) } else { @scenes == old @scenes + [scene] }
  claim @rescue == old @rescue

  if @is_done { return }
  @family.act_out(@rescue.last_day, scene)
  @scenes.push(scene)
  @is_done = is_put_right(@family)
}

pub fn attempt_of(rescue: Rescue, scenes: [Example]) -> Attempt {
  claim result.rescue == rescue and scenes.starts_with(result.scenes)
  claim result.is_done or result.scenes == scenes

  var attempt = Attempt(rescue)
  for scene in scenes { attempt.act_out(scene) }
  attempt
}

// Brings an attempt up to these scenes, without acting out again the ones that it has had.
pub fn catch_up(edit attempt: Attempt, scenes: [Example]) {
  if scenes.starts_with(attempt.scenes) {
    for scene in scenes[attempt.scenes.size..] { attempt.act_out(scene) }
  } else {
    attempt = attempt_of(attempt.rescue, scenes)
  }
}

pub fn would_finish(rescue: Rescue, scenes: [Example]) -> Bool {
  claim result == is_rescued_by(rescue, scenes)

  is_put_right(left_by_sitter(rescue), after: scenes)
}

// How many of these scenes it takes to get all three to 64, if they ever do.
pub fn scenes_to_finish(rescue: Rescue, scenes: [Example]) -> Int? {
  claim if result is some(count) {
    0 < count <= scenes.size and is_rescued_by(rescue, scenes[..count])
  }

  // A sock does what was last done for it in a situation, so there's no need to grow a tree while
  // that's wrong anywhere. This keeps a long attempt from slowing every visit.
  family = left_by_sitter(rescue)
  var misleading = Set<Situation>()
  for own in caregivers_in(family.memories) {
    history = examples_in(own)
    for at in last_words(history) {
      if not is_met(history[at]) { misleading.add(history[at].situation) }
    }
  }

  for at, scene in scenes {
    if is_met(scene) {
      _ = misleading.swap_remove(scene.situation)
    } else {
      _ = misleading.add(scene.situation)
    }

    if misleading.is_empty() and is_put_right(family, after: scenes[..=at]) { return at + 1 }
  }

  none
}

// Whether all three caregivers get 64 right, or would after these further scenes. Every sock
// remembers a scene just as it was staged, so this doesn't have to act them out.
fn is_put_right(family: Family, after: [Example] = []) -> Bool {
  claim result
    == (family.memories.size >= 3 and every generation in 0..3 {
      is_always_right(examples_in(family.memories[generation]) + after)
    })

  claim if after.is_empty() { result == all_three_are_right(family) }

  for generation in 0..caregiver_count {
    if not has_no_blind_spot(examples_in(family.memories[generation]) + after) { return false }
  }

  true
}

fn has_no_blind_spot(history: [Example]) -> Bool {
  require history.size > 0
  claim result == is_always_right(history)

  blind_spots(learn(history)).is_empty()
}

// How many of the 64 situations a sock with this history would get right.
pub fn score(history: [Example]) -> Int { all_situations.size - blind_spots(learn(history)).size }
