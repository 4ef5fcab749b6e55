import test_tabs { BrowserTab, open_tab, role }
import ./test_helpers/page_steps {
  give, only_meals, open_after, open_good_intentions, open_rescue, open_second_night, read_scene,
}
import ./test_helpers/pretend_players { kind_move, moves_until, teaching_move }
import ./test_helpers/stored_saves { game_text }

with test_tabs

const odd_scene = Situation { signal: :humming, is_dark: true }

fn pick_odd_scene(tab: BrowserTab) {
  page_steps.set_scene(tab, odd_scene)
  expect read_scene(tab) == "Humming, dark"
}

test "Try again leaves plain Crying, whether or not a scene has been used" {
  tab = open_good_intentions()
  for used in [0, 1] {
    give(tab, List.filled(used, Text("Cuddle")))
    pick_odd_scene(tab)
    tab.click("Try again")
    expect read_scene(tab) == "Crying" and tab.is_visible("0 scenes used")
  }
}

type Change = scene_here | scene_elsewhere | retry_here | retry_elsewhere | damage | other_rescue

test "a rescue's scene starts afresh just when that family changes, whichever tab changed it" {
  (tab, other) = (open_tab("/"), open_tab("/"))
  for either in [tab, other] { open_rescue(either, "Good intentions") }
  give(tab, ["Cuddle"])
  pick_odd_scene(tab)
  change = each(Change.all)
  match change {
    :scene_here => give(tab, ["Feed"])
    :scene_elsewhere => give(other, ["Feed"])
    :retry_here => tab.click("Try again")
    :retry_elsewhere => other.click("Try again")
    :damage => tab.store(:unsent, "rescues", "moth holes")
    :other_rescue => {
      open_rescue(other, "Cat person")
      give(other, ["Feed"])
    }
  }

  expect read_scene(tab) == if change == :other_rescue { "Humming, dark" } else { "Crying" }
}

test "a tab that catches up with a later scene of the game starts it as a new tab would" {
  evening = moves_until(2, :bedtime, kind_move)
  tab = open_after(evening)
  pick_odd_scene(tab)
  later = each(
    evening + [:pretend(Example { situation: odd_scene, care: :nothing }), :go_on],
    moves_until(3, :bedtime, teaching_move),
  )
  tab.store(:unsent, "game", game_text(later))
  expect read_scene(tab) == read_scene(open_tab("/"))
}

test "the game's scene outlasts whatever is done in a rescue, but not a reload" {
  tab = open_second_night(only_meals)
  expect read_scene(tab) == "Crying, cat"
  for control in ["humming", "Storm"] { tab.click(control) }
  open_rescue(tab, "Good intentions")
  expect read_scene(tab) == "Crying"
  tab.click(role(:checkbox, "Dark"))
  give(tab, ["Cuddle"])
  tab.click("Try again")
  tab.click("Back to my socks")
  expect read_scene(tab) == "Humming, storm, cat" and tab.is_visible("3 scenes left tonight")
  tab.reload()
  expect read_scene(tab) == "Crying, cat"
}
