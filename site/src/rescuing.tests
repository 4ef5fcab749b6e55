import random
import test_tabs { BrowserTab, css, open_tab, role, wait }
import ./rules/situation { Care, all_situations }
import ./test_helpers/name_damage { with_a_name_damaged }
import ./test_helpers/page_steps {
  bests, give, list_rescues, move_on, open_after, open_good_intentions, open_rescue, stage,
  standing, confirm_start_over,
}
import ./test_helpers/par_scenes { done_right, scene, solution, good_intentions_scenes }
import ./test_helpers/pretend_players { kind_move, moves_until }
import ./test_helpers/stored_saves {
  News, rescues_notice, save_elsewhere, saved_logbook, unsaved_notice,
}

with test_tabs

test "a rescue and the player's own game each outlast whatever is done in the other" {
  tab = open_tab("/")
  give(tab, ["Feed"])
  open_rescue(tab, "Good intentions")
  stage(tab, good_intentions_scenes()[..5], by_keys: true)
  wait(1m)
  tab.reload()
  expect standing(tab) == "60/64, 56/64, 32/64, 5 scenes used"
  tab.click("Back to my socks")
  expect tab.texts(css(".clock, .readiness button")) == ["Day 1 · Morning", "1 memory"]
  expect tab.count(css(".unknown")) == 6
  confirm_start_over(tab)
  open_rescue(tab, "Good intentions")
  expect standing(tab) == "60/64, 56/64, 32/64, 5 scenes used"
}

test "the game's clock stops under the list or a rescue, and then goes on from where it was" {
  tab = open_tab("/")
  give(tab, ["Feed"])
  wait(5.5s)
  list_rescues(tab)
  wait(1m)
  tab.click(role(:button, "Cat person"))
  wait(1m)
  expect tab.count(role(:timer)) == 0
  tab.click("Back to my socks")
  expect tab.has_text(role(:timer), "wait 15 s") and tab.is_visible("1 memory")
  wait(16s)
  expect tab.is_visible("The moment passed.")
  open_rescue(tab, "Cat person")
  tab.click("Cuddle")
  expect tab.texts(css(".prompt h2")) == ["Just right."]
}

test "a scene that's being set stays with its own family" {
  tab = open_after(moves_until(2, :bedtime, kind_move))
  tab.click(role(:checkbox, "Storm"))
  before = tab.screen()
  open_rescue(tab, "Cat person")
  plain = tab.screen()
  expect tab.count(css(".stage .storm, .stage .cat")) == 0
  tab.click(role(:checkbox, "Dark"))
  open_rescue(tab, "Early to bed")
  expect not tab.is_checked(role(:checkbox, "Dark"))
  open_rescue(tab, "Cat person")
  expect tab.screen() == plain
  tab.click("Feed")
  tab.click("Back to my socks")
  expect tab.screen() == before
}

test "a reload returns each tab to what it had open" {
  set_time_limit(120s)
  tabs = [open_tab("/"), open_tab("/"), open_good_intentions(), open_tab("/")]
  list_rescues(tabs[1])
  open_rescue(tabs[3], "Cat person")
  list_rescues(tabs[3])
  for tab in tabs { tab.reload() }
  expect tabs.map(tab => tab.count(role(:dialog))) == [0, 1, 0, 1]
  for listing in [tabs[1], tabs[3]] { listing.click("Close") }
  for tab in tabs { tab.reload() }
  expect tabs.flat_map(tab => tab.texts(css(".clock, dialog")))
    == ["Day 1 · Sunrise", "Day 1 · Sunrise", "Rescue · Good intentions", "Rescue · Cat person"]
}

// As in the game's test, this takes away what a crash can, which is all but `:unsent`.
test "a finished rescue and its best last until the next visit, even after a crash" {
  first = open_good_intentions()
  stage(first, good_intentions_scenes())
  for key in first.stored_keys(:local) { first.store(:local, key, none, is_heard: false) }
  first.close()
  tab = open_good_intentions()
  expect tab.is_visible("Rescued in 8 scenes. Par is 8.") and bests(tab)[0] == "8 Par"
}

test "two tabs share a rescue, while a third has the player's own game" {
  set_time_limit(120s)
  (one, other, own) = (open_good_intentions(), open_good_intentions(), open_tab("/"))
  stage(one, good_intentions_scenes()[..1])
  stage(other, good_intentions_scenes()[1..2])
  expect one.is_visible("2 scenes used") and one.screen() == other.screen()
  expect own.is_visible("Day 1 · Sunrise")
  stage(one, good_intentions_scenes()[2..])
  expect other.is_visible("Rescued in 8 scenes. Par is 8.")
  other.click("Try again")
  expect standing(one) == "60/64, 25/64, 20/64, 0 scenes used"
  expect bests(own)[0] == "8 Par"
}

test "a scene goes on playing out while other tabs play the game and another rescue" {
  (tab, own, other) = (open_good_intentions(), open_tab("/"), open_tab("/"))
  open_rescue(other, "Cat person")
  tab.click("Feed")
  before = tab.screen()
  own.click("Feed")
  other.click("Feed")
  expect tab.is_visible("Skip") and tab.screen() == before
}

test "a press in a tab that's behind on its rescue only brings it up to date" {
  tab = open_good_intentions()
  stage(tab, good_intentions_scenes()[..1])

  // The other tab has gone on, or finished, or tried again, or got as far by another way.
  (from, to) = each((0, 2), (0, 8), (0, 0), (1, 2))
  newer = good_intentions_scenes()[from..to]
  save_elsewhere(tab, :good_intentions, newer, is_heard: false)
  text = tab.stored(:unsent, "rescues")
  tab.click(each("Feed", "Try again"))
  expect tab.stored(:unsent, "rescues") == text
  expect tab.is_visible("{newer.size.with_noun("scene", "scenes")} used")
  expect tab.screen() == open_good_intentions().screen()
}

test "a tab that hasn't heard of a best, or of another rescue's scenes, loses neither" {
  tab = open_good_intentions()
  save_elsewhere(tab, :good_intentions, good_intentions_scenes(), is_heard: false)
  save_elsewhere(tab, :good_intentions, [], is_heard: false)
  save_elsewhere(tab, :cat_person, good_intentions_scenes(), is_heard: false)
  stage(tab, [scene("Crying, rumbling", :nothing)] + good_intentions_scenes())
  expect tab.is_visible("Rescued in 9 scenes. Par is 8.") and bests(tab)[0] == "8 Par"
  open_rescue(tab, "Cat person")
  expect tab.is_visible("8 scenes used")
}

test "scenes that there was no room for are saved once there is" {
  tab = open_good_intentions()
  tab.set_storage_full(true)
  stage(tab, good_intentions_scenes()[..2])
  expect tab.is_visible(unsaved_notice)
  tab.set_storage_full(false)
  stage(tab, good_intentions_scenes()[2..3])
  expect saved_logbook(tab).record(:good_intentions).scenes == good_intentions_scenes()[..3]
}

test "however three tabs take turns, a step changes only what its own tab has open" {
  set_time_limit(5m)
  tabs = [open_after(moves_until(2, :asking, kind_move)), open_tab("/"), open_tab("/")]
  tabs[0].click("No hurry")
  var places: List<Rescue?> = [none, none, none]
  var used = [0; 5]
  var rng = random.new(each(1, 2))
  for _ in 0..70 {
    at = rng.below(3)
    (tab, opened) = (tabs[at], places[at])
    (game, before) = (tab.stored(:unsent, "game"), saved_logbook(tab))
    can_care = tab.count(css(".cares button:not([disabled])")) > 0
    match rng.below(12) {
      0..=3 => {
        tab.press("{1 + rng.below(5)}")
        if can_care and opened is some(chosen) { used[Int(chosen)] += 1 }
      }
      4..=6 => move_on(tab)
      7 | 8 => {
        chosen = Rescue.all[1 + rng.below(2)]
        open_rescue(tab, chosen.title)
        places[at] = chosen
      }
      9 => if opened is some(chosen) {
        tab.click("Try again")
        used[Int(chosen)] = 0
      } else {
        confirm_start_over(tab)
      }
      10 => if opened is not none {
        tab.click("Back to my socks")
        places[at] = none
      }
      else => tab.reload()
    }

    after = saved_logbook(tab)
    expect opened is none or tab.stored(:unsent, "game") == game
    for listed in Rescue.all {
      expect opened == listed or after.record(listed) == before.record(listed)
      expect after.record(listed).scenes.size == used[Int(listed)]
    }

    for number, either in tabs {
      expect either.texts(css(".tally strong")).first()
        == places[number].map(it => "{used[Int(it)].with_noun("scene", "scenes")} used")
    }
  }
}

// Returns what's left.
fn cut_the_end_off(tab: BrowserTab, key: Str, is_heard: Bool = true) -> Text {
  text = tab.stored(:unsent, key) else panic("nothing is saved there")
  tab.store(:unsent, key, text[..text.size - 5], is_heard: is_heard)
  text[..text.size - 5]
}

test "damaged rescues are owned up to in the list and in a rescue, and don't cost the game" {
  (rescuer, own) = (open_good_intentions(), open_tab("/"))
  stage(rescuer, good_intentions_scenes())
  own.click("Feed")
  _ = cut_the_end_off(own, "rescues")
  own.reload()
  expect own.is_visible("1 memory") and own.count(role(:alert)) == 0
  list_rescues(own)
  expect own.texts(role(:alert)) == [rescues_notice] and own.count(css("td", text: "None yet")) == 5
  own.click(role(:button, "Good intentions"))
  expect own.texts(role(:alert)) == [rescues_notice]
  expect standing(own) == "60/64, 25/64, 20/64, 0 scenes used" and own.screen() == rescuer.screen()
}

test "a damaged game doesn't cost the rescues, and they leave it as it is" {
  tab = open_tab("/")
  give(tab, ["Feed"])
  open_rescue(tab, "Good intentions")
  stage(tab, good_intentions_scenes()[..1])
  left = cut_the_end_off(tab, "game")
  tab.reload()
  stage(tab, good_intentions_scenes()[1..2])
  expect tab.count(role(:alert)) == 0 and tab.stored(:unsent, "game") == left
  tab.click("Back to my socks")
  expect tab.has_text(role(:alert), "Your saved game couldn't be read.")
  confirm_start_over(tab)
  open_rescue(tab, "Good intentions")
  expect tab.is_visible("2 scenes used")
}

test "however a tab meets the damage, it's told before a scene replaces it, and a copy is kept" {
  tab = open_good_intentions()
  stage(tab, good_intentions_scenes()[..1])
  if each(true, false) { tab.click("Try again") }
  news = each(News.all)
  left = cut_the_end_off(tab, "rescues", is_heard: news == :heard)
  if news == :on_loading { tab.reload() }
  if news == :missed { tab.click("Feed") }
  other = open_good_intentions()
  for either in [tab, other] {
    expect either.texts(css("[role=alert], .tally strong")) == [rescues_notice, "0 scenes used"]
  }

  expect tab.stored(:unsent, "rescues") == left

  // This is the same scene as before, so the new save may be just what the damaged one was.
  stage(tab, good_intentions_scenes()[..1])
  for either in [tab, other] {
    expect either.texts(css("[role=alert], .tally strong")) == ["1 scene used"]
  }

  expect saved_logbook(tab).record(:good_intentions).scenes == good_intentions_scenes()[..1]
  tab.click("Try again")
  expect tab.stored(:unsent, "rescues.replaced") == left
}

test "Try again replaces damaged rescues too, for every tab" {
  (tab, other) = (open_good_intentions(), open_good_intentions())
  tab.store(:unsent, "rescues", "moth holes")
  expect tab.texts(role(:alert)) == [rescues_notice]
  tab.click("Try again")
  expect tab.count(role(:alert)) == 0 and other.count(role(:alert)) == 0
  tab.reload()
  expect tab.count(role(:alert)) == 0
}

test "a rescue goes on when there's no room to replace damaged rescues" {
  tab = open_good_intentions()
  tab.store(:unsent, "rescues", "moth holes")
  tab.set_storage_full(true)
  stage(tab, good_intentions_scenes()[..2])
  expect tab.is_visible("2 scenes used")
  expect tab.is_visible(unsaved_notice)
  tab.set_storage_full(false)
  stage(tab, good_intentions_scenes()[2..3])
  tab.reload()
  expect tab.texts(css("[role=alert], .tally strong")) == ["3 scenes used"]
}

test "text that isn't a save of the rescues gets the notice, even if it's JSON" {
  tab = open_tab("/")
  tab.store(:unsent, "rescues", each("", `{}`, `{"moves":[]}`, `{"logbook":{"recrods":[]}}`))
  list_rescues(tab)
  expect tab.texts(role(:alert)) == [rescues_notice]
}

test "rescues with a misspelled name start afresh, and the game is as it was" {
  tab = open_tab("/")
  give(tab, ["Feed"])
  open_rescue(tab, "Good intentions")
  stage(tab, [scene("Crying, rumbling", :feed), scene("Humming, rumbling", :feed)])
  expect standing(tab) == "60/64, 56/64, 23/64, 2 scenes used"
  text = tab.stored(:unsent, "rescues") else panic("nothing is saved")
  tab.store(:unsent, "rescues", text.replace("is_rumbling", "is_rumblinx"), is_heard: false)
  tab.reload()
  expect tab.texts(role(:alert)) == [rescues_notice]
  expect standing(tab) == "60/64, 25/64, 20/64, 0 scenes used"
  tab.click("Back to my socks")
  expect tab.texts(css("[role=alert], .clock, .readiness button"))
    == ["Day 1 · Morning", "1 memory"]
}

fn save_of(rescue: Rescue, scenes: List<Example>, best_scenes: List<Example>) -> Text {
  json.fill(
    `{"logbook":{"records":[[?,{"scenes":?,"best_scenes":?}]]}}`,
    rescue,
    scenes,
    best_scenes,
  )
}

test "every name in the saved rescues has to be there, and be one that's written" {
  text = save_of(:good_intentions, good_intentions_scenes()[..2], good_intentions_scenes())
  expect open_logbook(text).logbook.best(:good_intentions) == 8
  for damaged in with_a_name_damaged(text) { expect open_logbook(damaged).is_damaged }
}

// How many of these scenes it takes to finish the rescue, if they do.
fn finished_after(rescue: Rescue, scenes: [Example]) -> Int? {
  attempt = attempt_of(rescue, scenes)
  if attempt.is_done { attempt.scenes.size } else { none }
}

test "saved rescues are damaged just when no play could have left them so" {
  set_time_limit(120s)
  chosen = each(Rescue.all)
  (par, slip) = (solution(chosen), scene("Crying, rumbling", :nothing))
  mended = [slip, done_right(slip.situation)]
  lists: List<List<Example>> = [
    [],
    par[1..],
    par,
    mended + par,
    par + par[..1],
    par + [slip],
    par + mended,
    [slip] + par,
  ]
  finishes = lists.map(scenes => finished_after(chosen, scenes))
  for at, scenes in lists {
    for best_at, best in lists {
      is_real_best = best.is_empty() or finishes[best_at] == best.size
      is_possible = match finishes[at] {
        none => is_real_best
        some(count) => is_real_best and count == scenes.size and 0 < best.size <= count
      }

      expect open_logbook(save_of(chosen, scenes, best)).is_damaged != is_possible
    }
  }
}

test "a tab that can't read what it had open shows the player's own game" {
  tab = open_good_intentions()
  tab.store(:tab, "open", `{"rescue":"good_int`, is_heard: false)
  tab.reload()
  expect tab.is_visible("Day 1 · Sunrise")
  open_rescue(tab, "Cat person")
  tab.reload()
  expect tab.is_visible("Rescue · Cat person")
}

test "a very long attempt opens, and can still be finished" {
  set_time_limit(120s)
  var rng = random.new(1)
  muddling = List.filled_by(1000, _ => Example {
    situation: all_situations[rng.below(64)],
    care: Care.all[rng.below(5)],
  })

  scenes = attempt_of(:cat_person, muddling + all_situations.map(done_right)).scenes
  tab = open_tab("/")
  save_elsewhere(tab, :cat_person, scenes[..scenes.size - 3], is_heard: true)
  open_rescue(tab, "Cat person")
  stage(tab, scenes[scenes.size - 3..])
  expect tab.is_visible("Rescued in 1,064 scenes. Par is 23.")
  expect bests(tab)[4] == "1,064"
}

test "no clicking about in a rescue breaks the page" {
  set_time_limit(120s)
  tab = open_good_intentions()
  stage(tab, good_intentions_scenes()[..each(0, 8)])
  tab.run_random_steps(60)
}
