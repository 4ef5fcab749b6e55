// Steps that the page tests share.
import json
import test_tabs { BrowserTab, open_tab }
import ./rules/game { Move }

pub const kind_first_day: List<Text> = ["Feed", "Play", "Cuddle", "Do nothing", "Feed", "Tuck in"]

// Gives each kind of care in turn, and watches it go down the family before moving on.
pub fn give(tab: BrowserTab, cares: [Text]) {
  for care in cares {
    tab.click(care)
    if tab.is_visible("Skip") { tab.click("Skip") }
    tab.click("Next")
  }
}

// Opens the page on a saved game.
pub fn open_after(moves: List<Move>) -> BrowserTab {
  tab = open_tab("/")
  tab.store(:unsent, "game", `{"moves":` + json.encode(moves) + `}`, is_heard: false)
  tab.reload()
  tab
}
