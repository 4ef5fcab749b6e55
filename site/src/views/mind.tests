import test_tabs { css, open_tab, role, wait }
import ../test_helpers/page_steps { confirm_start_over, give, kind_first_day, open_after }
import ../test_helpers/pretend_players { careless_move, kind_move, moves_until }

with test_tabs

test "the tree grows as the pet is cared for" {
  tab = open_tab("/")
  expect tab.has_text(css(".mind"), "all fluff") and tab.count(css(".charm")) == 0

  // Always feeding is right in the half of all situations that have a rumbling tummy.
  give(tab, ["Feed"])
  expect tab.attribute(css(".charm"), "aria-label") == "Whatever happens: feed"
  expect tab.texts(css(".readiness strong")) == ["32 of 64"]

  // With the cat, 16 situations call for food. Without it, 4 call for play.
  tab.click("Play")
  expect tab.texts(css(".question")) == ["Cat?"]
  expect tab.texts(css(".is-lit .answer")) == ["no"]
  expect tab.attribute(css(".is-lit .charm"), "aria-label") == "No cat: play"
  expect tab.attribute(css(".is-lit .prop"), "data-care") == "play"
  expect tab.texts(css(".readiness strong")) == ["20 of 64"]
  expect tab.count(css(".is-shaky")) == 2
}

test "each sock has a tree of its own" {
  tab = open_tab("/")
  give(tab, kind_first_day)
  expect tab.texts(css(".count")) == ["×2", "×1", "×1", "×1", "×1"]
  tab.click(role(:tab, "Bobbin"))
  expect tab.has_text(css(".mind"), "Bobbin's head is all fluff")
  tab.click("Start the day")
  give(tab, ["Feed"])
  expect tab.texts(css(".count")) == ["×1"]

  confirm_start_over(tab)
  expect tab.has_text(css(".mind"), "Argyle's head is all fluff")
}

test "only the habits that can go wrong are marked" {
  // Bobbin's arrival has parted the cat from the meals, but Argyle is still unsure of other things.
  tab = open_after(moves_until(2, :bedtime, kind_move))
  expect tab.attribute("Rumbling: feed", "class")?.contains("is-shaky") == false
  expect tab.count(css(".is-shaky")) > 0
}

test "the lit habit is first the care that a sock got, and then the care that it gave" {
  tab = open_after(moves_until(4, :asking, kind_move))
  tab.click("Do nothing")
  expect tab.attribute(css(".is-lit .prop"), "data-care") == "nothing"
  wait(5s)
  expect tab.has_text(css(".outcomes"), "Argyle played with Bobbin")
  expect tab.attribute(css(".is-lit .prop"), "data-care") == "play"
}

test "a tree of any size zooms in to its full size, even on a phone" {
  tab = open_after(moves_until(each(2, 8, 20, 60), :asking, careless_move))
  tab.resize(360, 740)
  for _ in 0..8 { tab.press_in("Zoom in", "enter") }
  wait(1s)

  // A habit is drawn 44 units wide.
  expect tab.bounding_boxes(css(".charm > circle")).all(box => box.width >= 44.0)
}

test "a new game stays on Argyle's habits, whoever was picked in the last one" {
  tab = open_after(moves_until(4, :asking, kind_move))
  tab.click(role(:tab, "Lint"))
  confirm_start_over(tab)
  give(tab, kind_first_day)
  expect tab.texts(css("[aria-selected=true]")) == ["Argyle"]
}
