import random
import test_tabs { css, open_tab, role, wait }
import ./rules/situation { Care, all_situations }
import ./test_helpers/page_steps {
  bests, confirm_start_over, give, list_rescues, open_after, open_good_intentions, open_rescue,
  stage, standing,
}
import ./test_helpers/par_scenes { done_right, good_intentions_scenes }
import ./test_helpers/pretend_players { kind_move, moves_until }
import ./test_helpers/stored_saves { save_elsewhere }

with test_tabs

test "a rescue and the player's own game each outlast whatever is done in the other" {
  tab = open_tab("/")
  give(tab, ["Feed"])
  open_rescue(tab, "Good intentions")
  stage(tab, good_intentions_scenes()[..5], by_keys: true)
  wait(1m)
  tab.reload()
  expect standing(tab) == "60/64, 56/64, 32/64, 5 scenes used"
  tab.click("Back to my socks")
  expect tab.texts(css(".clock, .readiness button")) == ["Day 1 · Morning", "1 memory"]
  expect tab.count(css(".unknown")) == 6
  confirm_start_over(tab)
  open_rescue(tab, "Good intentions")
  expect standing(tab) == "60/64, 56/64, 32/64, 5 scenes used"
}

test "the game's clock stops under the list or a rescue, and then goes on from where it was" {
  tab = open_tab("/")
  give(tab, ["Feed"])
  wait(5.5s)
  list_rescues(tab)
  wait(1m)
  tab.click(role(:button, "Cat person"))
  wait(1m)
  expect tab.count(role(:timer)) == 0
  tab.click("Back to my socks")
  expect tab.has_text(role(:timer), "wait 15 s") and tab.is_visible("1 memory")
  wait(16s)
  expect tab.is_visible("The moment passed.")
  open_rescue(tab, "Cat person")
  tab.click("Cuddle")
  expect tab.texts(css(".prompt h2")) == ["Just right."]
}

test "a scene that's being set stays with its own family" {
  tab = open_after(moves_until(2, :bedtime, kind_move))
  tab.click(role(:checkbox, "Storm"))
  before = tab.screen()
  open_rescue(tab, "Cat person")
  plain = tab.screen()
  expect tab.count(css(".stage .storm, .stage .cat")) == 0
  tab.click(role(:checkbox, "Dark"))
  open_rescue(tab, "Early to bed")
  expect not tab.is_checked(role(:checkbox, "Dark"))
  open_rescue(tab, "Cat person")
  expect tab.screen() == plain
  tab.click("Feed")
  tab.click("Back to my socks")
  expect tab.screen() == before
}

test "a very long attempt opens, and can still be finished" {
  set_time_limit(120s)
  var rng = random.new(1)
  muddling = List.filled_by(1000, _ => Example {
    situation: all_situations[rng.below(64)],
    care: Care.all[rng.below(5)],
  })

  scenes = attempt_of(:cat_person, muddling + all_situations.map(done_right)).scenes
  tab = open_tab("/")
  save_elsewhere(tab, :cat_person, scenes[..scenes.size - 3], is_heard: true)
  open_rescue(tab, "Cat person")
  stage(tab, scenes[scenes.size - 3..])
  expect tab.is_visible("Rescued in 1,064 scenes. Par is 23.")
  expect bests(tab)[4] == "1,064"
}

test "no clicking about in a rescue breaks the page" {
  set_time_limit(120s)
  tab = open_good_intentions()
  stage(tab, good_intentions_scenes()[..each(0, 8)])
  tab.run_random_steps(60)
}
