import test_tabs { css, open_tab, role, wait }
import ../rules/game { replay }
import ../test_helpers/page_steps { confirm_start_over, give, open_after, open_rescue, stage }
import ../test_helpers/par_scenes { scene }
import ../test_helpers/pretend_players { absent_move, kind_move, moves_until }
import ../words { habit_text, occasion_text, situation_text }

with test_tabs

test "Argyle's first mistake is traced to the meals that the cat came to" {
  tab = open_after(moves_until(2, :watching, kind_move))
  tab.click("Why did Argyle do that?")
  expect tab.texts(css(".belief q")) == ["Cat: feed."]
  expect tab.texts(css(".strip strong")) == ["Argyle fed Bobbin", "You fed Argyle"]
  expect tab.texts(css(".strip span")) == ["Crying, cat", "Crying, rumbling, cat"]
  expect tab.count(css(".strip .cat")) == 2 and tab.count(css(".strip .rumble")) == 1

  // The third example is the breakfast that Argyle had a moment ago.
  expect tab.is_visible("Argyle learned this from 3 examples")
  expect tab.is_visible("Pick one to follow it back to you.")
  tab.click(css("[role=treeitem]", showing: "Day 1, evening"))
  expect tab.texts(css(".strip small")) == ["Day 2, sunrise", "Day 1, evening"]
  expect tab.texts(css(".strip span")) == ["Crying, cat", "Fidgeting, rumbling, dark, cat"]
}

test "doing nothing is traced through three caregivers, back to the player" {
  tab = open_after(moves_until(4, :watching, it => if it.phase == :asking {
    :care(:nothing)
  } else {
    kind_move(it)
  }))

  tab.click("Why did Tuft do that?")
  expect tab.texts(css(".strip strong")) == [
    "Tuft did nothing for Lint",
    "Bobbin did nothing for Tuft",
    "Argyle did nothing for Bobbin",
    "You did nothing for Argyle",
  ]

  // Picking an example opens the examples behind it, which can be picked in turn.
  tab.click(css("[role=treeitem]", showing: "Day 3, sunrise: Bobbin"))
  tab.click(css("[role=treeitem]", showing: "Day 2, night: Argyle"))
  expect tab.texts(css(".strip small"))[..3] == ["Day 4, sunrise", "Day 3, sunrise", "Day 2, night"]
}

test "a habit in the tree can be traced too, and the pet waits meanwhile" {
  tab = open_tab("/")
  give(tab, ["Feed", "Play"])
  tab.press_in("No cat: play", "enter")
  expect tab.texts(css(".strip small")) == ["Day 1, morning"]
  wait(1m)
  tab.click("Close")
  expect not tab.is_disabled("Cuddle")
  tab.click("Cat: feed")
  expect tab.texts(css(".strip small")) == ["Day 1, sunrise"]
}

test "an open trace survives another tab starting over" {
  tab = open_after(moves_until(2, :watching, kind_move))
  tab.click("Why did Argyle do that?")
  confirm_start_over(open_tab("/"))
  expect tab.count(css(".strip li")) == 2
}

test "each caregiver's Why? quotes the reasons of its choice, and lists all that it cites" {
  moves = moves_until(7, :watching, kind_move)
  memories = replay(moves).family.memories
  tab = open_after(moves)
  for generation, name in ["Argyle", "Bobbin", "Tuft"] {
    choice = memories[generation + 1].last()?.choice() else panic("a sock gave this care")
    tab.click("Why did {name} do that?")
    expect tab.texts(css(".belief q")) == ["{habit_text(choice.reasons, choice.habit.care)}."]
    listed = tab.texts(role(:treeitem))
    expect listed.size == choice.habit.sources.size
    for row, at in choice.habit.sources {
      source = memories[generation][at]
      expect listed[row].starts_with(occasion_text(source.occasion))
      expect listed[row].ends_with(situation_text(source.example.situation))
    }

    tab.click("Close")
  }
}

type Opener = quilt | diary | tree

test "the quilt, the diary and the tree each trace a younger sock's choice to the same examples" {
  tab = open_after(moves_until(7, :watching, kind_move))
  outcome = tab.texts(css(".outcomes span"))[3]
  tab.click("Why did Tuft do that?")
  trace = css(".belief q, [role=treeitem]")
  expected = tab.texts(trace)
  tab.click("Close")

  match each(Opener.quilt, Opener.diary, Opener.tree) {
    :quilt => tab.click("Sunrise: {outcome}")
    :diary => {
      tab.click(role(:tab, "Lint"))
      tab.click("19 memories")
      tab.click("Why memory 19?")
    }
    :tree => {
      tab.click(role(:tab, "Tuft"))
      tab.press_in(css(".is-lit .charm"), "enter")
    }
  }

  expect tab.is_visible("Where did Tuft get that idea?") and tab.texts(trace) == expected
}

test "the sitter's examples are the sitter's, in words and in pictures" {
  tab = open_tab("/")
  open_rescue(tab, "Early to bed")
  tab.click(role(:checkbox, "Dark"))
  tab.press_in(css(".is-lit .charm"), "enter")
  listed = tab.texts(role(:treeitem))
  expect listed.size == 6 and listed.all(row => row.contains(": The sitter tucked Argyle in"))
  expect tab.texts(css(".strip strong")) == ["The sitter tucked Argyle in"]
  expect tab.count(css(".strip .glove")) == 1 and tab.count(css(".strip .mitten, .is-yours")) == 0
  expect tab.is_visible("Pick one to follow it back to the sitter, or to you.")
}

test "in a rescue, one of Tuft's habits leads back to the player, and another to the sitter" {
  tab = open_tab("/")
  open_rescue(tab, "Early to bed")
  stage(tab, [scene("Crying, dark", :cuddle)])
  tab.click(role(:tab, "Tuft"))
  tab.click(role(:checkbox, "Dark"))
  tab.press_in(css(".is-lit .charm"), "enter")
  expect tab.is_visible("Tuft learned this from 1 example")
  expect tab.texts(css(".strip strong"))
    == ["Bobbin cuddled Tuft", "Argyle cuddled Bobbin", "You cuddled Argyle"]
  expect tab.count(css(".is-yours .mitten")) == 1 and tab.count(css(".glove")) == 0
  tab.click("Close")

  tab.click("7 memories")
  tab.click("Why memory 6?")
  expect tab.texts(css(".strip strong"))
    == ["Bobbin tucked Tuft in", "Argyle tucked Bobbin in", "The sitter tucked Argyle in"]
}

test "in the player's own game, a trace tells the sitter from the player, even once it's washed" {
  tab = open_after(moves_until(2, :bedtime, absent_move))
  tab.click("Sunrise: Argyle fed Bobbin, who was lonely and wanted a cuddle.")
  if each(false, true) { confirm_start_over(open_tab("/")) }

  expect tab.is_visible("Pick one to follow it back to the sitter, or to you.")
  expect tab.texts(css(".strip strong")) == ["Argyle fed Bobbin", "You fed Argyle"]
  expect tab.count(css(".is-yours .mitten")) == 1 and tab.count(css(".glove")) == 0
  tab.click(css("[role=treeitem]", showing: "Day 2, sunrise: The sitter fed Argyle"))
  expect tab.texts(css(".strip strong")) == ["Argyle fed Bobbin", "The sitter fed Argyle"]
  expect tab.count(css(".is-sitters .glove")) == 1 and tab.count(css(".strip .mitten")) == 0
}
