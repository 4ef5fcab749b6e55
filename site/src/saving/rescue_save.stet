// What's saved of the rescues. All five share one save.
import json { Json }
import ../rules/logbook { Logbook }
import ./shelves
import ./tab_copy { Contents }

pub data RescueSave { logbook: Logbook }
pub RescueSave is Json { is_saved = true }

pub fn RescueSave.new() -> RescueSave { RescueSave { logbook: Logbook() } }

pub RescueSave is Contents {
  fn encode(self) -> Text { json.encode(self) }

  // Rescues that have started afresh stand in for damaged ones, even if the tab had them open.
  fn load(edit self, text: Text?) -> Bool {
    self = RescueSave()
    save = shelves.decode<RescueSave>(text else return true) else return false
    if not save.logbook.is_possible() { return false }
    self = save
    true
  }
}
