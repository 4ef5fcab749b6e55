// What becomes of the player's game and rescues when there's no room to save them.
import random
import test_tabs { BrowserTab, css, open_tab, role, wait }
import ../test_helpers/page_steps {
  confirm_start_over, give, only_meals, open_after, open_good_intentions, open_rescue,
  open_second_morning, stage,
}
import ../test_helpers/par_scenes { good_intentions_scenes, scene }
import ../test_helpers/pretend_players { kind_move, moves_until }
import ../test_helpers/stored_saves {
  cut_off_game, damaged_text, is_stored_anywhere, open_on_saves, saved_logbook, saved_moves,
  shows_game_notice, unsaved_notice,
}

with test_tabs

test "moves that there was no room for are saved once there is" {
  tab = open_tab("/")
  give(tab, ["Feed"])
  tab.set_storage_full(true)
  give(tab, ["Play"])
  expect tab.is_visible(unsaved_notice)
  tab.set_storage_full(false)
  tab.click("Cuddle")
  expect saved_moves(tab) == [:care(:feed), :go_on, :care(:play), :go_on, :care(:cuddle)]
}

test "scenes that there was no room for are saved once there is" {
  tab = open_good_intentions()
  tab.set_storage_full(true)
  stage(tab, good_intentions_scenes()[..2])
  expect tab.is_visible(unsaved_notice)
  tab.set_storage_full(false)
  stage(tab, good_intentions_scenes()[2..3])
  expect saved_logbook(tab).record(:good_intentions).scenes == good_intentions_scenes()[..3]
}

fn fail_to_feed(tab: BrowserTab) {
  tab.set_storage_full(true)
  tab.click("Feed")
  tab.click("Skip")
  expect tab.is_visible(unsaved_notice)
  tab.set_storage_full(false)
}

test "after a failed save, a tab catches up with another's game, and saves from there" {
  (tab, other) = (open_second_morning(only_meals), open_tab("/"))
  fail_to_feed(tab)
  other.click("Call the sitter")
  other.close()
  tab.click("Dismiss")
  expect tab.texts(css(".clock")) == ["Day 2 · Make-believe"]
  for label in ["Lights out", "Start the day", "Call the sitter"] { tab.click(label) }
  tab.reload()
  expect tab.texts(css(".clock")) == ["Day 3 · Make-believe"]
}

test "a tab keeps what it failed to save, if no other tab has saved" {
  tab = open_second_morning(only_meals)
  fail_to_feed(tab)
  for label in ["Next", "Call the sitter"] { tab.click(label) }
  expect not tab.is_visible(unsaved_notice)
  tab.reload()
  expect tab.is_visible("Day 2 · Make-believe")
  expect tab.texts(css(".pair strong"))[0] == "You and sitter"
}

test "after a failed save, a tab catches up with another's rescues, and saves from there" {
  (tab, other) = (open_tab("/"), open_tab("/"))
  open_rescue(tab, "Cat person")
  open_rescue(other, "Early to bed")
  fail_to_feed(tab)
  other.click("Feed")
  tab.click("Dismiss")
  open_rescue(tab, "Good intentions")
  give(tab, ["Cuddle", "Cuddle", "Cuddle"])
  tab.reload()
  expect tab.is_visible("3 scenes used")
  open_rescue(tab, "Early to bed")
  expect tab.is_visible("1 scene used")
}

// How far a tab has got, and with which cares. Its latest round must have played out.
fn progress(tab: BrowserTab) -> List<Text> {
  tab.texts(css(".clock, .readiness, .score, .tally strong"))
}

// Makes whichever move is on offer, or now and then begins again.
fn play_at_random(tab: BrowserTab, edit rng: random.Rng) {
  if rng.below(8) > 0 {
    if tab.is_visible("Next") { tab.click("Next") }
    onward = ["Start the day", "Lights out"].first_where(it => tab.is_visible(it))
    if onward is some(label) { tab.click(label) } else { tab.press("{1 + rng.below(5)}") }
    if tab.is_visible("Skip") { tab.click("Skip") }
  } else if tab.is_visible("Try again") {
    tab.click("Try again")
  } else {
    confirm_start_over(tab)
  }
}

test "however tabs take turns while storage fills and empties, a move is saved or said not to be" {
  set_time_limit(5m)
  tabs = [open_after(moves_until(2, :asking, kind_move)), open_tab("/"), open_tab("/")]
  if each(false, true) {
    for tab in tabs { open_rescue(tab, "Good intentions") }
  }

  // The third tab only ever reloads, and so shows what's saved.
  witness = tabs[2]
  var rng = random.new(each(1, 2))
  for _ in 0..25 {
    (tab, is_full) = (tabs[rng.below(2)], rng.below(2) == 0)
    if tab.is_visible("Dismiss") { tab.click("Dismiss") }
    tab.set_storage_full(is_full)
    before = progress(witness)
    play_at_random(tab, edit rng)
    witness.reload()
    saved = progress(witness)
    expect progress(tab) == saved or (is_full and tab.is_visible(unsaved_notice))
    expect is_full or not tab.is_visible(unsaved_notice)
    expect saved == before or tabs.all(either => progress(either) == saved)
  }
}

test "a tab with an unsaved move finds out what it missed, and doesn't save over that" {
  tab = open_second_morning(only_meals)
  fail_to_feed(tab)
  (text, shown) = each(
    (`{"moves":[{"care":"play"},"go_on"]}`, "Day 1 · Morning"),
    ("moth holes", "Day 2 · Sunrise"),
  )
  tab.store(:unsent, "game", text, is_heard: false)
  tab.click("Next")
  expect tab.stored(:unsent, "game") == text and tab.texts(css(".clock")) == [shown]
  expect tab.count(css(".alert")) == Int(text == "moth holes")
}

test "the game goes on with a damaged save, and with no room to save" {
  tab = open_tab("/")
  tab.store(:local, "your-pets-pet", "moth holes")
  tab.store(:unsent, "game", "moth holes")
  tab.reload()
  tab.set_storage_full(true)
  give(tab, ["Feed", "Play"])
  expect tab.texts(css(".clock")) == ["Day 1 · Noon"]
}

test "the notice stays while there's no room to replace a damaged save" {
  tab = if each(true, false) {
    open_on_saves(cut_off_game)
  } else {
    open_on_saves(none, older: cut_off_game)
  }

  tab.set_storage_full(true)
  if each(true, false) { confirm_start_over(tab) } else { give(tab, ["Feed"]) }

  tab.set_storage_full(false)
  wait(1m)
  expect shows_game_notice(tab) and damaged_text(tab) == cut_off_game
  tab.click("Play")
  expect not shows_game_notice(tab)
    and damaged_text(tab) is none
    and is_stored_anywhere(tab, cut_off_game)
}

test "a rescue goes on when there's no room to replace damaged rescues" {
  tab = open_good_intentions()
  tab.store(:unsent, "rescues", "moth holes")
  tab.set_storage_full(true)
  stage(tab, good_intentions_scenes()[..2])
  expect tab.is_visible("2 scenes used")
  expect tab.is_visible(unsaved_notice)
  tab.set_storage_full(false)
  stage(tab, good_intentions_scenes()[2..3])
  tab.reload()
  expect tab.texts(css("[role=alert], .tally strong")) == ["3 scenes used"]
}

test "the notice of the game's failed save stays until the game is saved, whatever a rescue saves" {
  tab = open_second_morning(only_meals)
  fail_to_feed(tab)
  open_rescue(tab, "Good intentions")
  give(tab, ["Cuddle"])
  expect saved_logbook(tab).record(:good_intentions).scenes.size == 1
  expect tab.is_visible(unsaved_notice)
  tab.click("Back to my socks")
  tab.click("Next")
  expect not tab.is_visible(unsaved_notice)
  tab.reload()
  expect tab.texts(css(".clock, .readiness button")) == ["Day 2 · Morning", "7 memories"]
}
