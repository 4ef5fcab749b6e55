import test_tabs { css, open_tab }
import ./rules/game { Phase }
import ./test_helpers/page_steps { give }
import ./test_helpers/pretend_players { moves_until, teaching_move }
import ./test_helpers/stored_saves { game_text, saved_moves }

with test_tabs

test "the game can be played by the keys alone, and a key that's pressed twice counts once" {
  tab = open_tab("/")
  for key in ["1", "3", "2", "5", "1", "4"] {
    tab.press(key)
    tab.press("1")
    tab.press("enter")
  }

  expect tab.is_visible("6 memories")
  tab.press("enter")
  for _ in 0..6 {
    for key in ["1", "enter", "enter"] { tab.press(key) }
  }

  tab.press("5")
  expect tab.texts(css(".clock")) == ["Day 2 · Make-believe"]
  expect tab.has_text(css(".outcomes"), "You did nothing for Argyle")
}

test "a key that's pressed in a dialog teaches nothing" {
  tab = open_tab("/")
  give(tab, ["Feed"])
  tab.click("1 memory")
  tab.press("1")
  tab.click("Close")
  expect tab.is_visible("1 memory")
}

test "a key that's still held from the last moment teaches nothing in the next" {
  tab = open_tab("/")
  tab.key_down("1")
  tab.click("Next")
  tab.key_repeat("1")
  expect tab.texts(css(".readiness button")) == ["1 memory"]
}

test "no key makes a move by repeating, in any phase" {
  key = each("1", "2", "3", "4", "5", "enter")
  tab = open_tab("/")
  tab.key_down(key)
  for phase in Phase.all {
    played = moves_until(if phase == :celebrating { 5 } else { 2 }, phase, teaching_move)
    tab.store(:unsent, "game", game_text(played))
    tab.key_repeat(key)
    expect saved_moves(tab) == played
  }
}
