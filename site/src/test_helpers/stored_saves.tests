// What's in the browser's storage, and what the page says about it. The keys, the formats and the
// words are spelled out again here, so that a change to the page's own fails a test.
import json { Json }
import test_tabs { BrowserTab, TabStorageArea, open_tab, role }
import ../rules/attempt { attempt_of }
import ../rules/game { Move }
import ../rules/logbook { Logbook }
import ../rules/rescues { Rescue }
import ../rules/situation { Example }

pub const unsaved_notice = "Your changes couldn't be saved on this device."

pub const game_notice =
  "Your saved game couldn't be read. If you play on, this game takes its place."

pub const rescues_notice = "Your saved rescues couldn't be read, so they've started afresh."

// How a tab comes to a change that was made elsewhere.
pub type News = on_loading | heard | missed

data StoredGame is Json { moves: List<Move> }
data StoredRescues is Json { logbook: Logbook }

pub fn game_text(moves: List<Move>) -> Text { json.encode(StoredGame { moves }) }

pub fn moves_in(text: Str) -> List<Move> { json.decode<StoredGame>(text).moves }

pub fn saved_moves(tab: BrowserTab) -> List<Move> {
  moves_in(tab.stored(:unsent, "game") else panic("nothing is saved"))
}

pub fn saved_logbook(tab: BrowserTab) -> Logbook {
  json.decode<StoredRescues>(tab.stored(:unsent, "rescues") else return Logbook()).logbook
}

// Saves an attempt as another tab would.
pub fn save_elsewhere(tab: BrowserTab, rescue: Rescue, scenes: [Example], is_heard: Bool) {
  var logbook = saved_logbook(tab)
  before = logbook.record(rescue).scenes
  expect logbook.keep(attempt_of(rescue, scenes), before)
  tab.store(:unsent, "rescues", json.encode(StoredRescues { logbook }), is_heard: is_heard)
}

pub const cut_off_game = `{"moves":[{"care":"fe`

// `older` is the first release's save.
pub fn open_on_saves(newer: Str?, older: Str? = none) -> BrowserTab {
  tab = open_tab("/")
  tab.store(:unsent, "game", newer, is_heard: false)
  tab.store(:local, "your-pets-pet", older, is_heard: false)
  tab.reload()
  tab
}

pub fn shows_game_notice(tab: BrowserTab) -> Bool { tab.texts(role(:alert)).has(game_notice) }

pub fn is_stored_anywhere(tab: BrowserTab, text: Str) -> Bool {
  [TabStorageArea.unsent, :local].any(area => {
    tab.stored_keys(area).any(key => tab.stored(area, key) == text)
  })
}

// The text that the game should come from, if that can't be read.
pub fn damaged_text(tab: BrowserTab) -> Text? {
  text = tab.stored(:unsent, "game") else try tab.stored(:local, "your-pets-pet")
  if json.try_decode<StoredGame>(text) is none { text } else { none }
}
