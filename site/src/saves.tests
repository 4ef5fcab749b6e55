// What becomes of the player's game and rescues when storage lets the page down.
import test_tabs { BrowserTab, css, open_tab }
import ./visitor { give, open_rescue }

with test_tabs

const unsaved = "Your changes couldn't be saved on this device."

fn open_second_morning() -> BrowserTab {
  tab = open_tab("/")
  give(tab, List.filled(6, Text("Feed")))
  tab.click("Start the day")
  tab
}

fn fail_to_feed(tab: BrowserTab) {
  tab.set_storage_full(true)
  tab.click("Feed")
  tab.click("Skip")
  expect tab.is_visible(unsaved)
  tab.set_storage_full(false)
}

test "after a failed save, a tab catches up with another's game, and saves from there" {
  (tab, other) = (open_second_morning(), open_tab("/"))
  fail_to_feed(tab)
  other.click("Call the sitter")
  other.close()
  tab.click("Dismiss")
  expect tab.texts(css(".clock")) == ["Day 2 · Make-believe"]
  for label in ["Lights out", "Start the day", "Call the sitter"] { tab.click(label) }
  tab.reload()
  expect tab.texts(css(".clock")) == ["Day 3 · Make-believe"]
}

test "a tab keeps what it failed to save, if no other tab has saved" {
  tab = open_second_morning()
  fail_to_feed(tab)
  for label in ["Next", "Call the sitter"] { tab.click(label) }
  expect not tab.is_visible(unsaved)
  tab.reload()
  expect tab.is_visible("Day 2 · Make-believe")
  expect tab.texts(css(".pair strong"))[0] == "You and sitter"
}

test "after a failed save, a tab catches up with another's rescues, and saves from there" {
  (tab, other) = (open_tab("/"), open_tab("/"))
  open_rescue(tab, "Cat person")
  open_rescue(other, "Early to bed")
  fail_to_feed(tab)
  other.click("Feed")
  tab.click("Dismiss")
  open_rescue(tab, "Good intentions")
  give(tab, ["Cuddle", "Cuddle", "Cuddle"])
  tab.reload()
  expect tab.is_visible("3 scenes used")
  open_rescue(tab, "Early to bed")
  expect tab.is_visible("1 scene used")
}
