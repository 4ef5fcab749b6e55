// What's kept of the rescues between visits.
import json { Json }
import ./attempt { Attempt, is_rescued_by, scenes_to_finish, would_finish }
import ./rescues { Rescue }
import ./situation { Example }

// A best is kept as its scenes and not as a number, so that it can be checked.
pub data Record { scenes: List<Example>, best_scenes: List<Example> }
pub Record is Json

pub type Logbook { records: Map<Rescue, Record> }
  claim every method {
    every rescue: Rescue { is_no_worse(old @best(rescue), @best(rescue)) }
  }

pub Logbook is Json

spec fn is_no_worse(before: Int?, after: Int?) -> Bool {
  was = before else return true
  after is some(now) and now <= was
}

pub fn Logbook.new() -> Logbook { Logbook { records: Map() } }

pub fn Logbook.record(self, rescue: Rescue) -> Record {
  @records.get(rescue) else Record { scenes: [], best_scenes: [] }
}

pub fn Logbook.best(self, rescue: Rescue) -> Int? {
  claim if result is some(count) {
    count == @record(rescue).best_scenes.size and is_rescued_by(rescue, @record(rescue).best_scenes)
  }

  scenes = @record(rescue).best_scenes
  if not would_finish(rescue, scenes) { return none }
  scenes.size
}

// Whether play could have left it like this. A family takes no scene once it's put right, and a
// best is a finished attempt that's no longer than any other.
pub fn Logbook.is_possible(self) -> Bool {
  for rescue, record in @records {
    best = record.best_scenes.size
    if best > 0 and scenes_to_finish(rescue, record.best_scenes) != best { return false }
    count = scenes_to_finish(rescue, record.scenes) else continue
    if count < record.scenes.size or best == 0 or best > count { return false }
  }

  true
}

// Saves an attempt in place of the scenes that the player was looking at. Returns false if those
// aren't the saved ones, as when another tab has gone on without this one having heard yet.
pub fn Logbook.keep(edit self, attempt: Attempt, seen: [Example]) -> Bool {
  spec rescue = attempt.rescue
  spec count = attempt.scenes.size
  claim result == (old @record(rescue).scenes == seen)
  claim if result { @record(rescue).scenes == attempt.scenes } else { identical(self, old self) }
  claim every other: Rescue { other == rescue or @record(other) == old @record(other) }

  // Only finishing makes a best, and that's the fewer of this attempt's scenes and the last best.
  claim if result and attempt.is_done {
    @best(rescue) == min(count, old @best(rescue) else count)
  } else {
    @best(rescue) == old @best(rescue)
  }

  var record = @record(attempt.rescue)
  if record.scenes != seen { return false }
  record.scenes = attempt.scenes
  if attempt.is_done and not (@best(attempt.rescue) is some(best) and best <= attempt.scenes.size) {
    record.best_scenes = attempt.scenes
  }

  @records[attempt.rescue] = record
  true
}
