// What the player sees when the saved game is damaged. full_storage.tests has what happens if
// there's also no room to replace it.
import test_tabs { TabStorageArea, css, open_tab, role, wait }
import ../rules/game { Move }
import ../test_helpers/page_steps { confirm_start_over, give, only_meals, open_second_night }
import ../test_helpers/par_scenes { scene }
import ../test_helpers/stored_saves {
  News, cut_off_game, damaged_text, game_notice, game_text, is_stored_anywhere, open_on_saves,
  saved_moves, shows_game_notice,
}

with test_tabs

const one_meal = `{"moves":[{"care":"feed"},"go_on"]}`

test "a damaged save has a notice until a move replaces it, and that keeps a copy" {
  tab = open_on_saves(cut_off_game)
  expect tab.texts(css("[role=alert], .clock")) == [game_notice, "Day 1 · Sunrise"]
  wait(1m)
  tab.reload()
  expect shows_game_notice(tab) and tab.stored(:unsent, "game") == cut_off_game
  tab.click("Feed")
  expect not shows_game_notice(tab)
    and tab.is_visible("1 memory")
    and is_stored_anywhere(tab, cut_off_game)
  tab.reload()
  expect not shows_game_notice(tab)
}

test "starting over takes the notice from every tab, and canceling doesn't" {
  tabs = [open_on_saves(`{"moves":[{"care":"feed"},"go_on","dance"]}`), open_tab("/")]
  for tab in tabs {
    expect shows_game_notice(tab) and tab.is_visible("Day 1 · Sunrise")
  }

  tabs[0].click("Start over")
  tabs[0].click("Cancel")
  for tab in tabs { expect shows_game_notice(tab) }
  confirm_start_over(tabs[0])
  for tab in tabs { expect not shows_game_notice(tab) }
}

test "a first release's game has the notice only if it stands in for a damaged one" {
  (newer, older) = each((cut_off_game, one_meal), (one_meal, cut_off_game))
  tab = open_on_saves(newer, older: older)
  expect tab.is_visible("Day 1 · Morning") and shows_game_notice(tab) == (newer == cut_off_game)
}

test "a damaged first-release save has the notice until there's a newer save" {
  expect not shows_game_notice(open_tab("/"))
  tab = open_on_saves(none, older: cut_off_game)
  expect shows_game_notice(tab) and tab.is_visible("Day 1 · Sunrise")
  tab.click("Feed")
  expect not shows_game_notice(tab)
  tab.reload()
  expect not shows_game_notice(tab)
}

type Past = untouched | first_release | washed | clock_running
type Deed = waiting | caring | washing

test "however a save is damaged, every tab says so until a player who was told replaces it" {
  set_time_limit(5m)
  (past, area, key) = each(
    (Past.untouched, TabStorageArea.unsent, "game"),
    (Past.untouched, TabStorageArea.local, "your-pets-pet"),
    (Past.first_release, TabStorageArea.unsent, "game"),
    (Past.first_release, TabStorageArea.local, "your-pets-pet"),
    (Past.washed, TabStorageArea.unsent, "game"),
    (Past.clock_running, TabStorageArea.unsent, "game"),
  )
  tab = open_tab("/")
  match past {
    :untouched => {}
    :first_release => tab.store(:local, "your-pets-pet", one_meal)
    :washed => tab.store(:unsent, "game", `{"moves":[]}`)
    :clock_running => give(tab, ["Feed"])
  }

  news = each(News.all)
  tab.store(area, key, cut_off_game, is_heard: news == :heard)
  if news == :on_loading { tab.reload() }
  other = open_tab("/")
  expect shows_game_notice(other) and shows_game_notice(tab) == (news != :missed)

  deed = each(Deed.all)
  match deed {
    :waiting => wait(1m)
    :caring => tab.click("Cuddle")
    :washing => confirm_start_over(tab)
  }

  if deed == :waiting or (deed == :caring and news == :missed) {
    expect damaged_text(tab) == cut_off_game and shows_game_notice(other)
    expect shows_game_notice(tab) or (deed == :waiting and news == :missed)
  } else {
    expect damaged_text(tab) is none and is_stored_anywhere(tab, cut_off_game)
    expect saved_moves(tab).last() == if deed == :caring { Move.care(:cuddle) } else { none }
    expect not shows_game_notice(tab) and tab.screen() == other.screen()
  }
}

test "a save with a wrong name, a missing one or an impossible move is damaged" {
  text = each(
    `{"movez":[{"care":"feed"},"go_on"]}`,
    `{}`,
    `{"moves":[{"care":"feed"},{"care":"play"},"go_on"]}`,
  )
  tab = if each(true, false) { open_on_saves(text) } else { open_on_saves(none, older: text) }
  expect tab.texts(css("[role=alert], .clock")) == [game_notice, "Day 1 · Sunrise"]
  tab.click("Feed")
  expect not shows_game_notice(tab) and is_stored_anywhere(tab, text)
  expect saved_moves(tab) == [:care(:feed)]
}

test "a save that could be a real game's has no notice" {
  (text, shown) = each(
    (`{"moves":[]}`, "Day 1 · Sunrise"),
    (`{"moves":[{"care":"play"},"go_on"]}`, "Day 1 · Morning"),
  )
  expect open_on_saves(text).texts(css("[role=alert], .clock")) == [shown]
}

test "under a save with an impossible move is the game that stood before it" {
  text = `{"moves":[{"care":"feed"},"go_on",{"care":"play"},"go_on","sleep"]}`
  tab = if each(true, false) {
    open_on_saves(one_meal)
  } else {
    open_on_saves(text, older: one_meal)
  }

  tab.store(:unsent, "game", text)
  expect tab.texts(css("[role=alert], .clock")) == [game_notice, "Day 1 · Morning"]
  tab.click("Cuddle")
  expect saved_moves(tab) == [:care(:feed), :go_on, :care(:cuddle)]
  expect tab.stored(:unsent, "game.unread") == text
}

test "a save may have three scenes in a night but not four, and no sitter on the first day" {
  night = saved_moves(open_second_night(only_meals))
  cuddles = List.filled(4, scene("Crying", :cuddle)).flat_map(it => [Move.pretend(it), :go_on])
  tab = open_on_saves(game_text(night + cuddles[..6]))
  expect tab.texts(css("[role=alert], .clock, .prompt h2, .readiness button"))
    == ["Day 2 · Make-believe", "Everyone is worn out.", "15 memories"]
  for text in [game_text(night + cuddles), `{"moves":["call_sitter"]}`] {
    expect open_on_saves(text).texts(css("[role=alert], .clock"))
      == [game_notice, "Day 1 · Sunrise"]
  }
}
