// One try at putting a sitter's family right.
import ./family { Family, examples_in }
import ./learning { learn }
import ./report { blind_spots }
import ./sitter { Rescue, left_by_sitter }
import ./situation { Example, all_situations }

// These are Argyle, Bobbin and Tuft. Lint doesn't count.
pub const caregivers = 3

pub type Attempt {
  pub readonly rescue: Rescue,
  pub readonly family: Family,
  pub readonly scenes: List<Example>,
  pub readonly is_done: Bool,
}

pub fn Attempt.new(rescue: Rescue) -> Attempt {
  family = left_by_sitter(rescue)
  Attempt { rescue, family, scenes: [], is_done: is_put_right(family) }
}

pub fn Attempt.act_out(edit self, scene: Example) {
  if @is_done { return }
  @family.act_out(@rescue.last_day, scene)
  @scenes.push(scene)
  @is_done = is_put_right(@family)
}

pub fn attempt_of(rescue: Rescue, scenes: [Example]) -> Attempt {
  var attempt = Attempt(rescue)
  for scene in scenes { attempt.act_out(scene) }
  attempt
}

// Brings an attempt up to these scenes, without acting out again the ones that it has had.
pub fn catch_up(edit attempt: Attempt, scenes: [Example]) {
  if scenes.starts_with(attempt.scenes) {
    for scene in scenes[attempt.scenes.size..] { attempt.act_out(scene) }
  } else {
    attempt = attempt_of(attempt.rescue, scenes)
  }
}

// Whether these scenes get all three to 64. Every sock remembers a scene just as it was staged, so
// this doesn't have to act them out.
pub fn puts_right(rescue: Rescue, scenes: [Example]) -> Bool {
  left_by_sitter(rescue).memories[..caregivers].all(own => is_faultless(examples_in(own) + scenes))
}

fn is_put_right(family: Family) -> Bool {
  family.memories[..caregivers].all(own => is_faultless(examples_in(own)))
}

fn is_faultless(history: [Example]) -> Bool { score(history) == all_situations.size }

// How many of the 64 situations a sock with this history would get right.
pub fn score(history: [Example]) -> Int { all_situations.size - blind_spots(learn(history)).size }
