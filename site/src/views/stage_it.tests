import test_tabs { BrowserTab, css, open_tab, role }
import ../rules/game { Phase }
import ../test_helpers/page_steps { give, open_after, open_rescue, read_scene, stage, standing }
import ../test_helpers/par_scenes { good_intentions_scenes }
import ../test_helpers/pretend_players { kind_move, moves_until, teaching_move }

with test_tabs

fn offers(tab: BrowserTab) -> Int { tab.count(css("dialog button", text: "Stage it")) }

test "a memory is staged, and isn't acted out until the care is chosen" {
  tab = open_tab("/")
  open_rescue(tab, "Early to bed")
  tab.click("18 memories")
  expect offers(tab) == 18
  tab.click("Stage it: memory 17")
  expect tab.count(role(:dialog)) == 0 and read_scene(tab) == "Crying, dark"
  expect standing(tab) == "34/64, 16/64, 10/64, 0 scenes used"
  expect tab.is_focused(css(".controls"))
  tab.press("2")
  tab.click("Skip")
  expect standing(tab) == "38/64, 18/64, 14/64, 1 scene used"
}

test "each picture in Why? stages its own situation, and closes the memories under it too" {
  tab = open_tab("/")
  open_rescue(tab, "Cat person")
  tab.click(role(:tab, "Lint"))
  tab.click("12 memories")
  tab.click("Why memory 11?")
  situations = tab.texts(css(".strip span"))
  expect situations.size == 4 and Set.of(situations).size > 2
  step = each(0..4)
  tab.click(css(".strip li:nth-child({step + 1}) button"))
  expect tab.count(role(:dialog)) == 0 and read_scene(tab) == situations[step]
}

test "each example in Why?'s list stages its own situation, however far back it is" {
  tab = open_tab("/")
  open_rescue(tab, "Early to bed")
  tab.click(role(:tab, "Bobbin"))
  tab.click(role(:checkbox, "Dark"))
  tab.press_in(css(".is-lit .charm"), "enter")
  tab.click(css("[role=treeitem]", showing: "Day 3, night: Argyle"))
  (example, situation) = each(
    ("Day 2, night: Argyle tucked Bobbin in", "Humming, dark, storm"),
    ("Day 3, evening: The sitter tucked Argyle in", "Crying, dark"),
  )
  row = css("[role=treeitem]", showing: example)
  expect tab.texts(row)[0].ends_with(situation)
  tab.hover(row)
  tab.click("Stage it: {example}")
  expect tab.count(role(:dialog)) == 0 and read_scene(tab) == situation
}

test "in the player's own game, staging a memory uses no scene, and ends with the third" {
  tab = open_after(moves_until(2, :bedtime, kind_move))
  tab.click("12 memories")
  tab.click("Stage it: memory 1")
  expect read_scene(tab) == "Crying, rumbling, cat" and tab.is_visible("3 scenes left tonight")
  give(tab, ["Feed", "Feed"])
  tab.click("14 memories")
  expect offers(tab) == 14
  tab.click("Close")
  give(tab, ["Feed"])
  tab.click("15 memories")
  expect offers(tab) == 0
}

test "the player's own game offers it at bedtime alone" {
  phase = each(Phase.all)
  tab = open_after(moves_until(if phase == :celebrating { 5 } else { 2 }, phase, teaching_move))
  tab.click(css(".readiness button"))
  expect (offers(tab) > 0) == (phase == :bedtime)
}

test "a rescue doesn't offer it while a scene is on the stage, or once it's done" {
  tab = open_after(moves_until(2, :bedtime, kind_move))
  open_rescue(tab, "Good intentions")
  if each(true, false) { tab.click("Feed") } else { stage(tab, good_intentions_scenes()) }
  tab.click(css(".readiness button"))
  expect tab.count(css(".deed")) > 0 and offers(tab) == 0
}
