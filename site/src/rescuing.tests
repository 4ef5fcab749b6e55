import random
import test_tabs { css, open_tab, role, wait }
import ./rules/situation { Care, all_situations }
import ./test_helpers/name_damage { with_a_name_damaged }
import ./test_helpers/page_steps {
  bests, confirm_start_over, give, list_rescues, open_after, open_good_intentions, open_rescue,
  stage, standing,
}
import ./test_helpers/par_scenes { done_right, good_intentions_scenes, scene, solution }
import ./test_helpers/pretend_players { kind_move, moves_until }
import ./test_helpers/stored_saves { save_elsewhere }

with test_tabs

test "a rescue and the player's own game each outlast whatever is done in the other" {
  tab = open_tab("/")
  give(tab, ["Feed"])
  open_rescue(tab, "Good intentions")
  stage(tab, good_intentions_scenes()[..5], by_keys: true)
  wait(1m)
  tab.reload()
  expect standing(tab) == "60/64, 56/64, 32/64, 5 scenes used"
  tab.click("Back to my socks")
  expect tab.texts(css(".clock, .readiness button")) == ["Day 1 · Morning", "1 memory"]
  expect tab.count(css(".unknown")) == 6
  confirm_start_over(tab)
  open_rescue(tab, "Good intentions")
  expect standing(tab) == "60/64, 56/64, 32/64, 5 scenes used"
}

test "the game's clock stops under the list or a rescue, and then goes on from where it was" {
  tab = open_tab("/")
  give(tab, ["Feed"])
  wait(5.5s)
  list_rescues(tab)
  wait(1m)
  tab.click(role(:button, "Cat person"))
  wait(1m)
  expect tab.count(role(:timer)) == 0
  tab.click("Back to my socks")
  expect tab.has_text(role(:timer), "wait 15 s") and tab.is_visible("1 memory")
  wait(16s)
  expect tab.is_visible("The moment passed.")
  open_rescue(tab, "Cat person")
  tab.click("Cuddle")
  expect tab.texts(css(".prompt h2")) == ["Just right."]
}

test "a scene that's being set stays with its own family" {
  tab = open_after(moves_until(2, :bedtime, kind_move))
  tab.click(role(:checkbox, "Storm"))
  before = tab.screen()
  open_rescue(tab, "Cat person")
  plain = tab.screen()
  expect tab.count(css(".stage .storm, .stage .cat")) == 0
  tab.click(role(:checkbox, "Dark"))
  open_rescue(tab, "Early to bed")
  expect not tab.is_checked(role(:checkbox, "Dark"))
  open_rescue(tab, "Cat person")
  expect tab.screen() == plain
  tab.click("Feed")
  tab.click("Back to my socks")
  expect tab.screen() == before
}

fn save_of(rescue: Rescue, scenes: List<Example>, best_scenes: List<Example>) -> Text {
  json.fill(
    `{"logbook":{"records":[[?,{"scenes":?,"best_scenes":?}]]}}`,
    rescue,
    scenes,
    best_scenes,
  )
}

test "every name in the saved rescues has to be there, and be one that's written" {
  text = save_of(:good_intentions, good_intentions_scenes()[..2], good_intentions_scenes())
  expect open_logbook(text).logbook.best(:good_intentions) == 8
  for damaged in with_a_name_damaged(text) { expect open_logbook(damaged).is_damaged }
}

// How many of these scenes it takes to finish the rescue, if they do.
fn finished_after(rescue: Rescue, scenes: [Example]) -> Int? {
  attempt = attempt_of(rescue, scenes)
  if attempt.is_done { attempt.scenes.size } else { none }
}

test "saved rescues are damaged just when no play could have left them so" {
  set_time_limit(120s)
  chosen = each(Rescue.all)
  (par, slip) = (solution(chosen), scene("Crying, rumbling", :nothing))
  mended = [slip, done_right(slip.situation)]
  lists: List<List<Example>> = [
    [],
    par[1..],
    par,
    mended + par,
    par + par[..1],
    par + [slip],
    par + mended,
    [slip] + par,
  ]
  finishes = lists.map(scenes => finished_after(chosen, scenes))
  for at, scenes in lists {
    for best_at, best in lists {
      is_real_best = best.is_empty() or finishes[best_at] == best.size
      is_possible = match finishes[at] {
        none => is_real_best
        some(count) => is_real_best and count == scenes.size and 0 < best.size <= count
      }

      expect open_logbook(save_of(chosen, scenes, best)).is_damaged != is_possible
    }
  }
}

test "a very long attempt opens, and can still be finished" {
  set_time_limit(120s)
  var rng = random.new(1)
  muddling = List.filled_by(1000, _ => Example {
    situation: all_situations[rng.below(64)],
    care: Care.all[rng.below(5)],
  })

  scenes = attempt_of(:cat_person, muddling + all_situations.map(done_right)).scenes
  tab = open_tab("/")
  save_elsewhere(tab, :cat_person, scenes[..scenes.size - 3], is_heard: true)
  open_rescue(tab, "Cat person")
  stage(tab, scenes[scenes.size - 3..])
  expect tab.is_visible("Rescued in 1,064 scenes. Par is 23.")
  expect bests(tab)[4] == "1,064"
}

test "no clicking about in a rescue breaks the page" {
  set_time_limit(120s)
  tab = open_good_intentions()
  stage(tab, good_intentions_scenes()[..each(0, 8)])
  tab.run_random_steps(60)
}
