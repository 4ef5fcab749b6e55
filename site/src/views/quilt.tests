import test_tabs { css, open_tab, role, wait }
import ../test_helpers/page_steps { give, open_after }
import ../test_helpers/pretend_players { absent_move, half_day_out, kind_move, moves_until }

with test_tabs

test "the quilt counts the needs that were met, and the label lists those that were seen" {
  tab = open_tab("/")
  expect tab.texts(css(".score")) == ["0/6"] and tab.count(css(".unknown")) == 7
  give(tab, ["Feed", "Feed", "Cuddle"])
  expect tab.texts(css(".score")) == ["2/6"] and tab.count(css(".quilt .cross")) == 1
  expect tab.texts(css(".care-label dd")) == ["Feed", "Cuddle", "?", "?", "?", "Play", "?"]
}

test "a new day has a new quilt, whose squares wait for the stage and can be traced" {
  tab = open_after(moves_until(2, :asking, kind_move))
  tab.click("Feed")
  expect tab.count(css(".cloth")) == 1
  wait(2s)
  expect tab.texts(css(".pair")) == ["You → Argyle", "Argyle → Bobbin"]
  expect tab.texts(css(".score")) == ["1/6", "0/6"]
  tab.click("Sunrise: Argyle fed Bobbin, who was lonely and wanted a cuddle.")
  expect tab.texts(css(".belief q")) == ["Cat: feed."]
}

test "make-believe adds nothing to the quilt" {
  tab = open_after(moves_until(2, :bedtime, kind_move))
  give(tab, ["Cuddle"])
  expect tab.texts(css(".score")) == ["6/6", "3/6"]
}

test "a full care label gives the rules that the scores are proved to follow" {
  tab = open_after(moves_until(5, :asking, kind_move))
  expect tab.texts(css(".care-label dt, .care-label dd")) == [
    "Rumbling, any mood", "Feed",
    "Crying", "Cuddle",
    "Yawning in the dark", "Tuck in",
    "Yawning in daylight", "Play",
    "Fidgeting in a storm", "Cuddle",
    "Fidgeting, no storm", "Play",
    "Humming", "Do nothing",
  ]
}

test "the keyboard can find out what one of the player's own squares means" {
  tab = open_tab("/")
  give(tab, ["Play"])
  tab.press_in("Do nothing", "tab")
  wait(1s)
  expect tab.texts(role(:tooltip))
    == ["Sunrise: You played with Argyle, who was hungry and wanted food."]
}

test "the quilt says who looked after Argyle, by the day and by the square" {
  tab = open_after(half_day_out())
  expect tab.texts(css(".pair")) == ["You and sitter → Argyle", "Argyle → Bobbin"]
  expect tab.count(css(".square[aria-label*=': You ']")) == 2
  expect tab.count(css(".square[aria-label*=': The sitter ']")) == 4
  expect tab.count(css(".square[aria-label*=': Argyle ']")) == 6

  tab.click("Lights out")
  expect tab.texts(css(".pair"))[0] == "You → Argyle"
  expect open_after(moves_until(2, :bedtime, absent_move)).texts(css(".pair"))[0]
    == "Sitter → Argyle"
}
