// What comes back after a reload or a crash, and from the first release's save. test/crash.mjs
// tries the moment just after a crash.
import test_tabs { css, open_blank_tab, open_tab, role }
import ../test_helpers/page_steps {
  bests, confirm_start_over, give, kind_first_day, list_rescues, open_good_intentions, open_rescue,
  stage,
}
import ../test_helpers/par_scenes { good_intentions_scenes }
import ../test_helpers/stored_saves { saved_moves }

with test_tabs

test "a reload in the middle of a round loses nothing, and repeats nothing" {
  tab = open_tab("/")
  give(tab, kind_first_day)
  tab.click("Start the day")
  tab.click("Feed")
  tab.reload()
  expect tab.count(css(".outcomes li")) == 2 and tab.is_disabled("Feed")
  tab.click("Next")
  expect tab.texts(css(".clock")) == ["Day 2 · Morning"]
}

test "a reload returns each tab to what it had open" {
  set_time_limit(120s)
  tabs = [open_tab("/"), open_tab("/"), open_good_intentions(), open_tab("/")]
  list_rescues(tabs[1])
  open_rescue(tabs[3], "Cat person")
  list_rescues(tabs[3])
  for tab in tabs { tab.reload() }
  expect tabs.map(tab => tab.count(role(:dialog))) == [0, 1, 0, 1]
  for listing in [tabs[1], tabs[3]] { listing.click("Close") }
  for tab in tabs { tab.reload() }
  expect tabs.flat_map(tab => tab.texts(css(".clock, dialog")))
    == ["Day 1 · Sunrise", "Day 1 · Sunrise", "Rescue · Good intentions", "Rescue · Cat person"]
}

test "a tab that can't read what it had open shows the player's own game" {
  tab = open_good_intentions()
  tab.store(:tab, "open", `{"rescue":"good_int`, is_heard: false)
  tab.reload()
  expect tab.is_visible("Day 1 · Sunrise")
  open_rescue(tab, "Cat person")
  tab.reload()
  expect tab.is_visible("Rescue · Cat person")
}

// A test can't kill its browser, so this takes away what a crash can, which is all but `:unsent`.
test "a game outlasts a browser that's killed" {
  tab = open_tab("/")
  give(tab, ["Feed", "Play"])
  for key in tab.stored_keys(:local) { tab.store(:local, key, none, is_heard: false) }
  tab.reload()
  expect tab.texts(css(".clock")) == ["Day 1 · Noon"]
}

// As in the test above, this takes away what a crash can, which is all but `:unsent`.
test "a finished rescue and its best last until the next visit, even after a crash" {
  first = open_good_intentions()
  stage(first, good_intentions_scenes())
  for key in first.stored_keys(:local) { first.store(:local, key, none, is_heard: false) }
  first.close()
  tab = open_good_intentions()
  expect tab.is_visible("Rescued in 8 scenes. Par is 8.") and bests(tab)[0] == "8 Par"
}

test "a game from the first release doesn't come back after starting over" {
  tab = open_blank_tab()
  tab.store(:local, "your-pets-pet", `{"moves":[{"care":"feed"},"go_on"]}`)
  tab.visit("/")
  other = open_tab("/")
  expect other.texts(css(".clock")) == ["Day 1 · Morning"]
  confirm_start_over(tab)
  tab.reload()
  for either in [tab, other] { expect either.texts(css(".clock")) == ["Day 1 · Sunrise"] }
}

test "a game goes on from where a tab of the first release has got to" {
  tab = open_tab("/")
  tab.store(:local, "your-pets-pet", `{"moves":[{"care":"feed"},"go_on"]}`)
  tab.click("Play")
  expect saved_moves(tab) == [:care(:feed), :go_on, :care(:play)]
}
