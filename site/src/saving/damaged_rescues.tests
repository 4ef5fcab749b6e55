// What the player sees when the saved rescues are damaged, and that damage to one save spares the
// other.
import test_tabs { BrowserTab, css, open_tab, role }
import ../test_helpers/page_steps {
  confirm_start_over, give, list_rescues, open_good_intentions, open_rescue, stage, standing,
}
import ../test_helpers/par_scenes { good_intentions_scenes, scene }
import ../test_helpers/stored_saves { News, game_notice, rescues_notice, saved_logbook }

with test_tabs

// Returns what's left.
fn cut_the_end_off(tab: BrowserTab, key: Str, is_heard: Bool = true) -> Text {
  text = tab.stored(:unsent, key) else panic("nothing is saved there")
  tab.store(:unsent, key, text[..text.size - 5], is_heard: is_heard)
  text[..text.size - 5]
}

test "damaged rescues are owned up to in the list and in a rescue, and don't cost the game" {
  (rescuer, own) = (open_good_intentions(), open_tab("/"))
  stage(rescuer, good_intentions_scenes())
  own.click("Feed")
  _ = cut_the_end_off(own, "rescues")
  own.reload()
  expect own.is_visible("1 memory") and own.count(role(:alert)) == 0
  list_rescues(own)
  expect own.texts(role(:alert)) == [rescues_notice] and own.count(css("td", text: "None yet")) == 5
  own.click(role(:button, "Good intentions"))
  expect own.texts(role(:alert)) == [rescues_notice]
  expect standing(own) == "60/64, 25/64, 20/64, 0 scenes used" and own.screen() == rescuer.screen()
}

test "a damaged game doesn't cost the rescues, and they leave it as it is" {
  tab = open_tab("/")
  give(tab, ["Feed"])
  open_rescue(tab, "Good intentions")
  stage(tab, good_intentions_scenes()[..1])
  left = cut_the_end_off(tab, "game")
  tab.reload()
  stage(tab, good_intentions_scenes()[1..2])
  expect tab.count(role(:alert)) == 0 and tab.stored(:unsent, "game") == left
  tab.click("Back to my socks")
  expect tab.has_text(role(:alert), "Your saved game couldn't be read.")
  confirm_start_over(tab)
  open_rescue(tab, "Good intentions")
  expect tab.is_visible("2 scenes used")
}

test "however a tab meets the damage, it's told before a scene replaces it, and a copy is kept" {
  tab = open_good_intentions()
  stage(tab, good_intentions_scenes()[..1])
  if each(true, false) { tab.click("Try again") }
  news = each(News.all)
  left = cut_the_end_off(tab, "rescues", is_heard: news == :heard)
  if news == :on_loading { tab.reload() }
  if news == :missed { tab.click("Feed") }
  other = open_good_intentions()
  for either in [tab, other] {
    expect either.texts(css("[role=alert], .tally strong")) == [rescues_notice, "0 scenes used"]
  }

  expect tab.stored(:unsent, "rescues") == left

  // This is the same scene as before, so the new save may be just what the damaged one was.
  stage(tab, good_intentions_scenes()[..1])
  for either in [tab, other] {
    expect either.texts(css("[role=alert], .tally strong")) == ["1 scene used"]
  }

  expect saved_logbook(tab).record(:good_intentions).scenes == good_intentions_scenes()[..1]
  tab.click("Try again")
  expect tab.stored(:unsent, "rescues.replaced") == left
}

test "Try again replaces damaged rescues too, for every tab" {
  (tab, other) = (open_good_intentions(), open_good_intentions())
  tab.store(:unsent, "rescues", "moth holes")
  expect tab.texts(role(:alert)) == [rescues_notice]
  tab.click("Try again")
  expect tab.count(role(:alert)) == 0 and other.count(role(:alert)) == 0
  tab.reload()
  expect tab.count(role(:alert)) == 0
}

test "text that isn't a save of the rescues gets the notice, even if it's JSON" {
  tab = open_tab("/")
  tab.store(:unsent, "rescues", each("", `{}`, `{"moves":[]}`, `{"logbook":{"recrods":[]}}`))
  list_rescues(tab)
  expect tab.texts(role(:alert)) == [rescues_notice]
}

test "rescues with a misspelled name start afresh, and the game is as it was" {
  tab = open_tab("/")
  give(tab, ["Feed"])
  open_rescue(tab, "Good intentions")
  stage(tab, [scene("Crying, rumbling", :feed), scene("Humming, rumbling", :feed)])
  expect standing(tab) == "60/64, 56/64, 23/64, 2 scenes used"
  text = tab.stored(:unsent, "rescues") else panic("nothing is saved")
  tab.store(:unsent, "rescues", text.replace("is_rumbling", "is_rumblinx"), is_heard: false)
  tab.reload()
  expect tab.texts(role(:alert)) == [rescues_notice]
  expect standing(tab) == "60/64, 25/64, 20/64, 0 scenes used"
  tab.click("Back to my socks")
  expect tab.texts(css("[role=alert], .clock, .readiness button"))
    == ["Day 1 · Morning", "1 memory"]
}

test "with both saves damaged, each has its own notice, and is replaced only by its own play" {
  tab = open_tab("/")
  tab.store(:unsent, "game", "moth holes", is_heard: false)
  tab.store(:unsent, "rescues", "loose threads", is_heard: false)
  tab.reload()
  expect tab.texts(role(:alert)) == [game_notice]
  open_rescue(tab, "Good intentions")
  expect tab.texts(role(:alert)) == [rescues_notice]
  give(tab, ["Cuddle"])
  expect tab.count(role(:alert)) == 0 and tab.stored(:unsent, "game") == "moth holes"
  tab.click("Back to my socks")
  expect tab.texts(role(:alert)) == [game_notice]
  tab.click("Feed")
  expect tab.count(role(:alert)) == 0 and tab.stored(:unsent, "game.unread") == "moth holes"
  expect tab.stored(:unsent, "rescues.replaced") == "loose threads"
}
