import test_tabs { css, role, wait }
import ../test_helpers/page_steps { give, open_after }
import ../test_helpers/pretend_players { kind_move, moves_until }

with test_tabs

test "acting out the morning's muddle cures it" {
  tab = open_after(moves_until(2, :bedtime, kind_move))
  expect tab.texts(css(".suggestions [aria-pressed=true]")) == ["Crying, cat"]

  // Argyle knows better by now, but Bobbin has only had the bad example.
  expect tab.texts(css(".thought .decision")) == ["Cuddle!", "Feed!"]
  tab.click("Cuddle")
  wait(2s)
  expect tab.texts(css(".outcomes span"))
    == ["You cuddled Argyle, who was lonely.", "Argyle cuddled Bobbin, who was lonely."]
  tab.click("Next")
  expect not tab.is_visible("Crying, cat") and tab.is_visible("2 scenes left tonight")
}

test "a scene of the player's own is staged and remembered, even with the wrong care" {
  tab = open_after(moves_until(2, :bedtime, kind_move))
  for control in ["yawning", "Rumbling", "Dark", "Storm", "Cat"] { tab.click(control) }
  expect tab.attribute(css(".stage"), "aria-label")
    == "The laundry room. It's dark and stormy, and the cat is away."
  tab.click("Play")
  wait(2s)
  expect tab.count(css(".stage .is-yawning .rumble")) == 2
  tab.click("Why did Argyle do that?")
  expect tab.texts(css(".strip .is-yours span")) == ["Yawning, rumbling, dark, storm"]
  expect tab.texts(css(".strip .is-yours small")) == ["Day 2, make-believe"]
}

test "after three scenes there's only sleep" {
  tab = open_after(moves_until(2, :bedtime, kind_move))
  give(tab, ["Feed", "Feed", "Feed"])
  expect not tab.is_visible(role(:button, "Feed"))
  tab.click("Lights out")
  expect tab.is_visible("Bobbin has adopted Tuft!")
}

test "each of a scene's controls changes just its own part of what's remembered" {
  (control, scene) = each(
    ("fidgeting", "Fidgeting, cat"),
    ("Rumbling", "Crying, rumbling, cat"),
    ("Dark", "Crying, dark, cat"),
    ("Storm", "Crying, storm, cat"),
    ("Cat", "Crying"),
  )
  tab = open_after(moves_until(2, :bedtime, kind_move))
  tab.click(control)
  tab.click("Tuck in")
  tab.click("Skip")
  tab.click("Why did Argyle do that?")
  expect tab.texts(css(".strip span")) == [scene, scene]
}
