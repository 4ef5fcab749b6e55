import test_tabs { css, open_tab, role, wait }
import ../test_helpers/page_steps { give }

with test_tabs

test "letting the moment pass is recorded as doing nothing, just once" {
  tab = open_tab("/")
  give(tab, ["Feed"])
  wait(19s)
  expect tab.texts(role(:timer)) == ["Argyle will wait 1 s. Doing nothing is an example too."]
  wait(10m)
  expect tab.is_visible("The moment passed.")
  expect tab.texts(css(".outcomes span"))
    == ["You did nothing for Argyle, who was restless and wanted to play."]
  tab.click("Next")
  expect tab.has_text(role(:timer), "wait 20 s")
}

test "the pet waits for a player who hasn't begun, or has only just come back" {
  tab = open_tab("/")
  wait(10m)
  give(tab, ["Feed"])
  tab.reload()
  wait(10m)
  expect not tab.is_disabled("Play")
}

test "the pet waits while the tab is hidden, a question is open, or there's no hurry" {
  tab = open_tab("/")
  give(tab, ["Feed"])
  tab.hide()
  wait(1m)
  tab.show()
  tab.click("Start over")
  wait(1m)
  tab.click("Cancel")
  tab.click("No hurry")
  wait(1m)
  expect not tab.is_disabled("Play")
}

test "a tab that was left behind doesn't neglect the pet" {
  (left, used) = (open_tab("/"), open_tab("/"))
  give(left, ["Feed"])
  give(used, ["Play"])
  used.close()
  wait(1m)
  expect not left.is_disabled("Cuddle")
}

test "no hurry is remembered between visits" {
  first = open_tab("/")
  first.click("No hurry")
  first.close()
  tab = open_tab("/")
  give(tab, ["Feed"])
  wait(1m)
  expect tab.is_checked("No hurry")
  expect tab.texts(css(".prompt h2, .readiness button")) == ["Argyle is fidgeting.", "1 memory"]
}

test "no hurry stops and starts the clock of another tab" {
  (playing, other) = (open_tab("/"), open_tab("/"))
  give(playing, ["Feed"])
  other.click("No hurry")
  wait(1m)
  expect playing.is_checked("No hurry") and playing.is_visible("1 memory")
  other.click("No hurry")
  wait(21s)
  expect not playing.is_checked("No hurry") and playing.is_visible("The moment passed.")
}

test "the moment after one that passed is judged by its own care, in whichever tab that's given" {
  (slow, other) = (open_tab("/"), open_tab("/"))
  give(slow, ["Feed"])
  wait(21s)
  expect slow.is_visible("The moment passed.")
  playing = each(other, slow)
  playing.click("Next")
  playing.click("Cuddle")
  for either in [slow, other] {
    expect either.texts(css(".clock, .prompt h2, .readiness button"))
      == ["Day 1 · Noon", "Just right.", "3 memories"]
  }
}
