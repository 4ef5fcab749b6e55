import test_tabs { css, open_tab, role, wait }
import ../rules/players { kind_move, moves_until }
import ../visitor { give, open_after }

with test_tabs

test "Argyle's first mistake is traced to the meals that the cat came to" {
  tab = open_after(moves_until(2, :watching, kind_move))
  tab.click("Why did Argyle do that?")
  expect tab.texts(css(".belief q")) == ["Cat: feed."]
  expect tab.texts(css(".strip strong")) == ["Argyle fed Bobbin", "You fed Argyle"]
  expect tab.texts(css(".strip span")) == ["Crying, cat", "Crying, rumbling, cat"]
  expect tab.count(css(".strip .cat")) == 2 and tab.count(css(".strip .rumble")) == 1

  // The third example is the breakfast that Argyle had a moment ago.
  expect tab.is_visible("Argyle learned this from 3 examples")
  tab.click(css("[role=treeitem]", showing: "Day 1, evening"))
  expect tab.texts(css(".strip small")) == ["Day 2, sunrise", "Day 1, evening"]
  expect tab.texts(css(".strip span")) == ["Crying, cat", "Fidgeting, rumbling, dark, cat"]
}

test "doing nothing is traced through three caregivers, back to the player" {
  tab = open_after(moves_until(4, :watching, it => if it.phase == :asking {
    :care(:nothing)
  } else {
    kind_move(it)
  }))

  tab.click("Why did Tuft do that?")
  expect tab.texts(css(".strip strong")) == [
    "Tuft did nothing for Lint",
    "Bobbin did nothing for Tuft",
    "Argyle did nothing for Bobbin",
    "You did nothing for Argyle",
  ]

  // Picking an example opens the examples behind it, which can be picked in turn.
  tab.click(css("[role=treeitem]", showing: "Day 3, sunrise: Bobbin"))
  tab.click(css("[role=treeitem]", showing: "Day 2, night: Argyle"))
  expect tab.texts(css(".strip small"))[..3] == ["Day 4, sunrise", "Day 3, sunrise", "Day 2, night"]
}

test "a habit in the tree can be traced too, and the pet waits meanwhile" {
  tab = open_tab("/")
  give(tab, ["Feed", "Play"])
  tab.press_in("No cat: play", "enter")
  expect tab.texts(css(".strip small")) == ["Day 1, morning"]
  wait(1m)
  tab.click("Close")
  expect not tab.is_disabled("Cuddle")
  tab.click("Cat: feed")
  expect tab.texts(css(".strip small")) == ["Day 1, sunrise"]
}

test "an open trace survives another tab starting over" {
  tab = open_after(moves_until(2, :watching, kind_move))
  tab.click("Why did Argyle do that?")
  other = open_tab("/")
  other.click("Start over")
  other.click("Wash them")
  expect tab.count(css(".strip li")) == 2
}
