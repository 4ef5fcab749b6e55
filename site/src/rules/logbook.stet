// What's kept of the rescues between visits.
import json { Json }
import ./attempt { Attempt, puts_right }
import ./sitter { Rescue }
import ./situation { Example }

// A best is kept as its scenes and not as a number, so that it can be checked.
pub data Record { scenes: List<Example>, best_scenes: List<Example> }
pub Record is Json

pub type Logbook { records: Map<Rescue, Record> }
pub Logbook is Json

pub fn Logbook.new() -> Logbook { Logbook { records: Map() } }

pub fn Logbook.record(self, rescue: Rescue) -> Record {
  @records.get(rescue) else Record { scenes: [], best_scenes: [] }
}

pub fn Logbook.best(self, rescue: Rescue) -> Int? {
  scenes = @record(rescue).best_scenes
  if scenes.is_empty() or not puts_right(rescue, scenes) { return none }
  scenes.size
}

// Saves an attempt in place of the scenes that the player was looking at. Returns false if those
// aren't the saved ones, as when another tab has gone on without this one having heard yet.
pub fn Logbook.keep(edit self, attempt: Attempt, seen: [Example]) -> Bool {
  var record = @record(attempt.rescue)
  if record.scenes != seen { return false }
  record.scenes = attempt.scenes
  if attempt.is_done and not (@best(attempt.rescue) is some(best) and best <= attempt.scenes.size) {
    record.best_scenes = attempt.scenes
  }

  @records[attempt.rescue] = record
  true
}
