// Steps that the page tests share.
import test_tabs { BrowserTab, css, open_tab, role }
import ../rules/game { Move }
import ../rules/situation { Example, Situation }
import ../words { care_title }
import ./stored_saves { game_text }

pub const kind_first_day: List<Text> = ["Feed", "Play", "Cuddle", "Do nothing", "Feed", "Tuck in"]
pub const only_meals: List<Text> = List.filled(6, Text("Feed"))

// Gives each kind of care in turn, and watches it go down the family before moving on.
pub fn give(tab: BrowserTab, cares: [Text]) {
  for care in cares {
    tab.click(care)
    if tab.is_visible("Skip") { tab.click("Skip") }
    tab.click("Next")
  }
}

// Opens the page on a saved game.
pub fn open_after(moves: List<Move>) -> BrowserTab {
  tab = open_tab("/")
  tab.store(:unsent, "game", game_text(moves), is_heard: false)
  tab.reload()
  tab
}

// Plays the first day by hand, so that this tab's clock is running.
pub fn open_second_morning(first_day: [Text]) -> BrowserTab {
  tab = open_tab("/")
  give(tab, first_day)
  tab.click("Start the day")
  tab
}

pub fn open_second_night(first_day: [Text]) -> BrowserTab {
  tab = open_second_morning(first_day)
  tab.click("Call the sitter")
  tab
}

// Presses whichever button leads on without giving care, if there is one.
pub fn move_on(tab: BrowserTab) {
  if ["Skip", "Next", "Lights out"].first_where(it => tab.is_visible(it)) is some(label) {
    tab.click(label)
  }
}

pub fn confirm_start_over(tab: BrowserTab) {
  tab.click("Start over")
  tab.click("Wash them")
}

pub fn list_rescues(tab: BrowserTab) { tab.click(css(".masthead button", text: "Rescues")) }

pub fn open_rescue(tab: BrowserTab, title: Str) {
  list_rescues(tab)
  tab.click(role(:button, title))
}

pub fn open_good_intentions() -> BrowserTab {
  tab = open_tab("/")
  open_rescue(tab, "Good intentions")
  tab
}

// What the list says of each best, from top to bottom.
pub fn bests(tab: BrowserTab) -> List<Text> {
  list_rescues(tab)
  listed = tab.texts(css("td:last-child"))
  tab.click("Close")
  listed
}

pub fn set_scene(tab: BrowserTab, scene: Situation) {
  tab.click(role(:button, scene.signal.name))
  for (detail, is_on) in [
    ("Rumbling", scene.is_rumbling),
    ("Dark", scene.is_dark),
    ("Storm", scene.is_stormy),
    ("Cat", scene.has_cat),
  ] {
    if tab.is_checked(role(:checkbox, detail)) != is_on { tab.click(role(:checkbox, detail)) }
  }
}

// The scene as its controls have it, written as in "Crying, dark".
pub fn read_scene(tab: BrowserTab) -> Text {
  picked = tab.texts(css(".signal[aria-pressed=true], .choices label:has(:checked)")).join(", ")
  picked[..1].upper_ascii() + picked[1..].lower_ascii()
}

// Sets each scene and acts it out. The one that finishes a rescue has no Next.
pub fn stage(tab: BrowserTab, scenes: [Example], by_keys: Bool = false) {
  for scene in scenes {
    set_scene(tab, scene.situation)
    if by_keys { tab.press("{Int(scene.care) + 1}") } else { tab.click(care_title(scene.care)) }
    tab.click("Skip")
    if tab.is_visible("Next") { tab.click("Next") }
  }
}

// A rescue's three scores, and then the scenes used.
pub fn standing(tab: BrowserTab) -> Text { tab.texts(css(".score, .tally strong")).join(", ") }
