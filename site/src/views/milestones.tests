import test_tabs { css }
import ../rules/family { choose }
import ../rules/game { replay }
import ../rules/situation { Situation }
import ../test_helpers/page_steps { open_after }
import ../test_helpers/pretend_players { absent_move, moves_until, teaching_move }
import ../words { habit_text }

with test_tabs

test "a perfect day is celebrated, and then the game goes on" {
  moves = moves_until(5, :celebrating, teaching_move)
  tab = open_after(moves[..moves.size - 1])
  tab.click("Next")
  expect tab.texts(css(".score")) == ["6/6", "6/6", "6/6", "6/6"]
  expect tab.count(css(".stage .is-happy")) == 4

  // Argyle had five days, Bobbin four, Tuft three and Lint two. The last three nights had three
  // scenes, two and one. So that's 30 + 6, and then (24 + 6) + (18 + 3) + (12 + 1).
  expect tab.texts(css(".prompt p"))
    == ["It took 5 days. You set 36 examples, and they handed down 64 more."]

  expect tab.texts(css(".heirloom q")) == ["Yawning, dark? Play!"]
  tab.click("Why?")
  expect tab.is_visible("Where did Tuft get that idea?")
  choice = choose(replay(moves).family.memories[2], Situation { signal: :yawning, is_dark: true })
  expect tab.texts(css(".belief q")) == ["{habit_text(choice.reasons, :play)}."]
  tab.click("Close")
  tab.click("Keep playing")
  tab.click("Lights out")
  expect tab.texts(css(".goal")) == ["They first got through a whole day on day 5."]
  expect tab.texts(css(".clock")) == ["Day 6 · Sunrise"]
}

test "the win counts the sitter's examples apart from the player's" {
  tab = open_after(moves_until(17, :celebrating, absent_move))

  // The player had the first day and the sitter the other 16. The younger socks had 16, 15 and 14.
  expect tab.texts(css(".prompt p"))
    == ["It took 17 days. You set 6 examples, the sitter set 96, and they handed down 270 more."]
}
