// Tabs that share the rescues.
import random
import test_tabs { css, open_tab }
import ../rules/rescues { Rescue }
import ../test_helpers/page_steps {
  bests, confirm_start_over, move_on, open_after, open_good_intentions, open_rescue, stage,
  standing,
}
import ../test_helpers/par_scenes { good_intentions_scenes, scene }
import ../test_helpers/pretend_players { kind_move, moves_until }
import ../test_helpers/stored_saves { save_elsewhere, saved_logbook }

with test_tabs

test "two tabs share a rescue, while a third has the player's own game" {
  set_time_limit(120s)
  (one, other, own) = (open_good_intentions(), open_good_intentions(), open_tab("/"))
  stage(one, good_intentions_scenes()[..1])
  stage(other, good_intentions_scenes()[1..2])
  expect one.is_visible("2 scenes used") and one.screen() == other.screen()
  expect own.is_visible("Day 1 · Sunrise")
  stage(one, good_intentions_scenes()[2..])
  expect other.is_visible("Rescued in 8 scenes. Par is 8.")
  other.click("Try again")
  expect standing(one) == "60/64, 25/64, 20/64, 0 scenes used"
  expect bests(own)[0] == "8 Par"
}

test "a scene goes on playing out while other tabs play the game and another rescue" {
  (tab, own, other) = (open_good_intentions(), open_tab("/"), open_tab("/"))
  open_rescue(other, "Cat person")
  tab.click("Feed")
  before = tab.screen()
  own.click("Feed")
  other.click("Feed")
  expect tab.is_visible("Skip") and tab.screen() == before
}

test "a press in a tab that's behind on its rescue only brings it up to date" {
  tab = open_good_intentions()
  stage(tab, good_intentions_scenes()[..1])

  // The other tab has gone on, or finished, or tried again, or got as far by another way.
  (from, to) = each((0, 2), (0, 8), (0, 0), (1, 2))
  newer = good_intentions_scenes()[from..to]
  save_elsewhere(tab, :good_intentions, newer, is_heard: false)
  text = tab.stored(:unsent, "rescues")
  tab.click(each("Feed", "Try again"))
  expect tab.stored(:unsent, "rescues") == text
  expect tab.is_visible("{newer.size.with_noun("scene", "scenes")} used")
  expect tab.screen() == open_good_intentions().screen()
}

test "a tab that hasn't heard of a best, or of another rescue's scenes, loses neither" {
  tab = open_good_intentions()
  save_elsewhere(tab, :good_intentions, good_intentions_scenes(), is_heard: false)
  save_elsewhere(tab, :good_intentions, [], is_heard: false)
  save_elsewhere(tab, :cat_person, good_intentions_scenes(), is_heard: false)
  stage(tab, [scene("Crying, rumbling", :nothing)] + good_intentions_scenes())
  expect tab.is_visible("Rescued in 9 scenes. Par is 8.") and bests(tab)[0] == "8 Par"
  open_rescue(tab, "Cat person")
  expect tab.is_visible("8 scenes used")
}

test "however three tabs take turns, a step changes only what its own tab has open" {
  set_time_limit(5m)
  tabs = [open_after(moves_until(2, :asking, kind_move)), open_tab("/"), open_tab("/")]
  tabs[0].click("No hurry")
  var places: List<Rescue?> = [none, none, none]
  var used = [0; 5]
  var rng = random.new(each(1, 2))
  for _ in 0..70 {
    at = rng.below(3)
    (tab, opened) = (tabs[at], places[at])
    (game, before) = (tab.stored(:unsent, "game"), saved_logbook(tab))
    can_care = tab.count(css(".cares button:not([disabled])")) > 0
    match rng.below(12) {
      0..=3 => {
        tab.press("{1 + rng.below(5)}")
        if can_care and opened is some(chosen) { used[Int(chosen)] += 1 }
      }
      4..=6 => move_on(tab)
      7 | 8 => {
        chosen = Rescue.all[1 + rng.below(2)]
        open_rescue(tab, chosen.title)
        places[at] = chosen
      }
      9 => if opened is some(chosen) {
        tab.click("Try again")
        used[Int(chosen)] = 0
      } else {
        confirm_start_over(tab)
      }
      10 => if opened is not none {
        tab.click("Back to my socks")
        places[at] = none
      }
      else => tab.reload()
    }

    after = saved_logbook(tab)
    expect opened is none or tab.stored(:unsent, "game") == game
    for listed in Rescue.all {
      expect opened == listed or after.record(listed) == before.record(listed)
      expect after.record(listed).scenes.size == used[Int(listed)]
    }

    for number, either in tabs {
      expect either.texts(css(".tally strong")).first()
        == places[number].map(it => "{used[Int(it)].with_noun("scene", "scenes")} used")
    }
  }
}
