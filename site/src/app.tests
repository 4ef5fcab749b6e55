import test_tabs { css, open_tab, role, wait }
import ./rules/game { Phase }
import ./test_helpers/page_steps { confirm_start_over, give, kind_first_day, open_after }
import ./test_helpers/pretend_players { kind_move, moves_until, teaching_move }

with test_tabs

test "the page opens on one hungry sock, and the cat" {
  tab = open_tab("/")
  expect tab.is_visible("Argyle is crying, with a rumbling tummy.")
  expect tab.attribute(css(".sock"), "data-face") == "crying"
  expect tab.count(css(".rumble")) == 1 and tab.count(css(".cat")) == 1
}

test "the right care settles a sock, and the wrong care says what it wanted" {
  tab = open_tab("/")
  tab.click("Feed")
  expect tab.texts(css(".outcomes span")) == ["You fed Argyle, who was hungry."]
  expect tab.attribute(css(".stage .sock"), "data-face") == "happy"
  expect tab.count(css(".rumble")) == 0 and tab.is_disabled("Cuddle")
  tab.click("Next")
  tab.click("Tuck in")
  expect tab.texts(css(".outcomes span"))
    == ["You tucked Argyle in, who was restless and wanted to play."]
  expect tab.attribute(css(".stage .sock"), "data-face") == "fidgeting"
}

test "Argyle adopts Bobbin, and feeds it because of the cat" {
  tab = open_tab("/")
  give(tab, kind_first_day)
  expect tab.is_visible("Argyle has adopted Bobbin!")
  tab.click("Start the day")
  tab.click("Feed")
  expect tab.count(css(".thought")) == 0
  wait(2s)
  expect tab.texts(css(".thought text")) == ["Cat?", "Feed!"]
  expect tab.texts(css(".outcomes .is-missed span"))
    == ["Argyle fed Bobbin, who was lonely and wanted a cuddle."]
}

test "starting over asks first" {
  tab = open_tab("/")
  give(tab, kind_first_day)
  tab.click("Start over")
  tab.click("Cancel")
  expect tab.count(css(".stage .sock")) == 2
  confirm_start_over(tab)
  expect tab.count(css(".stage .sock")) == 1
  tab.reload()
  expect tab.texts(css(".clock")) == ["Day 1 · Sunrise"]
}

test "the end of a round leaves the focus where the player put it" {
  tab = open_after(moves_until(3, :asking, kind_move))
  tab.click("Feed")
  tab.click("Bobbin")
  wait(5s)
  expect tab.is_visible("Next") and tab.is_focused("Bobbin")
}

test "no clicking about breaks the page" {
  set_time_limit(120s)
  tab = open_after(moves_until(4, each(Phase.asking, Phase.bedtime), kind_move))
  tab.run_random_steps(60)
}

test "the window shows the cat, the storm and the dark at the hours that have them" {
  tab = open_tab("/")
  var seen = List<List<Int>>()
  for care in kind_first_day {
    seen.push([tab.count(css(".cat")), tab.count(css(".storm")), tab.count(css(".moon"))])
    give(tab, [care])
  }

  expect seen == [[1, 0, 0], [0, 0, 0], [0, 1, 0], [0, 0, 0], [1, 0, 1], [0, 0, 1]]
}

test "a double click on Start the day doesn't press the care button that takes its place" {
  tab = open_after(moves_until(2, :adopting, kind_move))
  tab.resize(1024, 768)
  start = tab.bounding_box("Start the day")
  tab.double_click("Start the day")
  feed = tab.bounding_box(css(".cares button:first-child"))
  expect feed.y < start.y + start.height / 2.0 < feed.y + feed.height
  expect tab.is_visible("6 memories")
}

test "the keyboard can reach everything that has a tooltip" {
  phase = each(Phase.all)
  tab = open_after(moves_until(if phase == :celebrating { 5 } else { 4 }, phase, teaching_move))
  expect tab.count(css("[data-tip]")) == tab.count(css("[data-tip]:is(button, [tabindex='0'])"))
}

test "a game after starting over looks just like a first game" {
  tab = open_after(moves_until(4, each(Phase.asking, Phase.bedtime), kind_move))
  tab.click(role(:tab, "Lint"))
  if tab.is_visible(role(:checkbox, "Cat")) { tab.click(role(:checkbox, "Cat")) } else { wait(21s) }
  confirm_start_over(tab)

  fresh = open_tab("/", browser: "another")
  while not fresh.is_visible("Lights out") {
    key = if fresh.count(css(".cares button:enabled")) > 0 { "2" } else { "enter" }
    for either in [tab, fresh] { either.press(key) }
    expect tab.screen() == fresh.screen()
  }
}
