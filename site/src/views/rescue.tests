import test_tabs { css, open_tab, role, wait }
import ../test_helpers/page_steps {
  bests, open_after, open_good_intentions, open_rescue, set_scene, stage, standing,
}
import ../test_helpers/par_scenes { corrections, good_intentions_scenes, scene, solution }
import ../test_helpers/pretend_players { moves_until, teaching_move }

with test_tabs

test "the win's message lists the rescues too, each with its par and no best" {
  tab = open_after(moves_until(5, :celebrating, teaching_move))
  tab.click(css(each(".masthead button", ".controls button"), text: "Rescues"))
  expect tab.texts(css("tbody tr")) == [
    "Good intentions 8 None yet",
    "Early to bed 11 None yet",
    "Never a dull moment 14 None yet",
    "Under the covers 19 None yet",
    "Cat person 23 None yet",
  ]
}

test "each rescue opens at the sitter's last bedtime, and doesn't give the habit away" {
  (title, scores, par, memories, has_lint) = each(
    ("Good intentions", "60/64, 25/64, 20/64", 8, 18, false),
    ("Early to bed", "34/64, 16/64, 10/64", 11, 18, false),
    ("Never a dull moment", "54/64, 31/64, 24/64", 14, 24, true),
    ("Under the covers", "36/64, 14/64, 12/64", 19, 24, true),
    ("Cat person", "46/64, 24/64, 23/64", 23, 30, true),
  )
  tab = open_tab("/")
  open_rescue(tab, title)
  expect standing(tab) == "{scores}, 0 scenes used" and tab.is_visible("Par {par}")
  expect tab.is_visible("{memories} memories") and tab.is_visible(role(:tab, "Lint")) == has_lint
  expect Rescue.all.all(it => not tab.screen().contains(sitters_habit(it)))
  for absent in ["Lights out", "Start over", "No hurry", "Today's quilt", css(".suggestions")] {
    expect not tab.is_visible(absent)
  }

  expect tab.count(css(".unknown")) == 0
}

test "eight scenes rescue Good intentions at par, and then it takes no more scenes" {
  set_time_limit(120s)
  tab = open_good_intentions()
  stage(tab, good_intentions_scenes()[..5])
  expect standing(tab) == "60/64, 56/64, 32/64, 5 scenes used"
  stage(tab, good_intentions_scenes()[5..7])
  expect standing(tab) == "60/64, 60/64, 64/64, 7 scenes used"
  expect tab.texts(css(".prompt h2")) == ["Put this family right."]

  set_scene(tab, good_intentions_scenes()[7].situation)
  tab.click("Cuddle")
  wait(3s)
  expect tab.texts(css(".prompt h2, .prompt p")) == [
    "Rescued in 8 scenes. Par is 8.",
    "The sitter's habit? None: the socks jumped to conclusions.",
  ]
  for key in ["1", "enter", "1"] { tab.press(key) }
  expect tab.is_visible("26 memories") and standing(tab) == "64/64, 64/64, 64/64, 8 scenes used"
  expect bests(tab) == ["8 Par", "None yet", "None yet", "None yet", "None yet"]
  tab.click("Why did Bobbin do that?")
  expect tab.is_visible("Where did Bobbin get that idea?")
}

test "a wrong scene counts, and Try again keeps the best, in whichever order it's played" {
  tab = open_good_intentions()
  for (has_slip, best) in each(
    [(false, "8 Par"), (true, "8 Par")],
    [(true, "9"), (false, "8 Par")],
  ) {
    if has_slip {
      stage(tab, [scene("Crying, rumbling", :nothing)])
      expect standing(tab) == "52/64, 24/64, 16/64, 1 scene used"
    }

    stage(tab, good_intentions_scenes())
    expect tab.is_visible("Rescued in {8 + Int(has_slip)} scenes. Par is 8.")
    tab.click("Try again")
    expect standing(tab) == "60/64, 25/64, 20/64, 0 scenes used" and tab.is_visible("18 memories")
    expect bests(tab)[0] == best
  }
}

test "each of the other four finishes at par, and not before its last scene" {
  set_time_limit(120s)
  (rescue, corrected, par, habit) = each(
    (Rescue.early_to_bed, "64/64, 64/64, 58/64, 10", 11, "Tucks in whenever it's dark"),
    (Rescue.never_a_dull_moment, "64/64, 44/64, 49/64, 11", 14, "Plays whenever Argyle is humming"),
    (Rescue.under_the_covers, "64/64, 64/64, 60/64, 18", 19, "Does nothing in a storm"),
    (Rescue.cat_person, "64/64, 64/64, 44/64, 21", 23, "Feeds whenever the cat is there"),
  )
  tab = open_tab("/")
  open_rescue(tab, rescue.title)
  stage(tab, corrections(rescue))
  expect standing(tab) == "{corrected} scenes used"
  for further in solution(rescue)[corrections(rescue).size..] {
    expect not tab.screen().contains(habit)
    stage(tab, [further])
  }

  expect tab.texts(css(".prompt h2, .prompt p"))
    == ["Rescued in {par} scenes. Par is {par}.", "The sitter's habit? {habit}."]
}

test "a scene goes down the family with its scores, and a key that's pressed twice counts once" {
  tab = open_tab("/")
  open_rescue(tab, "Early to bed")
  tab.click(role(:checkbox, "Dark"))
  expect tab.texts(css(".thought .decision")) == ["Tuck in!", "Tuck in!", "Tuck in!"]
  for _ in 0..2 { tab.press("2") }
  expect standing(tab) == "38/64, 16/64, 10/64, 1 scene used"
  wait(3s)
  tab.press("2")
  expect standing(tab) == "38/64, 18/64, 14/64, 1 scene used"
  expect tab.texts(css(".outcomes span")) == [
    "You cuddled Argyle, who was lonely.",
    "Argyle cuddled Bobbin, who was lonely.",
    "Bobbin cuddled Tuft, who was lonely.",
  ]
  tab.press("enter")
  expect not tab.is_checked(role(:checkbox, "Dark"))
  tab.click("Back to my socks")
  expect tab.screen() == open_tab("/", browser: "another").screen()
}

test "Lint takes part in a rescue's scene, but has no thought bubble and no score" {
  tab = open_tab("/")
  open_rescue(tab, "Cat person")
  tab.click(role(:checkbox, "Cat"))
  expect tab.count(css(".stage .sock")) == 4
  expect tab.texts(css(".thought .decision")) == ["Feed!", "Feed!", "Feed!"]
  tab.click("Cuddle")
  wait(4s)
  outcomes = tab.texts(css(".outcomes span"))
  expect outcomes.size == 4 and outcomes[3] == "Tuft cuddled Lint, who was lonely."
  expect standing(tab) == "48/64, 24/64, 23/64, 1 scene used"
  tab.click(role(:tab, "Lint"))
  expect tab.texts(css(".readiness strong, .readiness button")) == ["21 of 64", "13 memories"]
}
