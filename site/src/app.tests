import test_tabs { BrowserTab, css, open_tab, role, wait }
import ./rules/game { Phase }
import ./test_helpers/page_steps {
  give, kind_first_day, open_after, open_rescue, read_scene, confirm_start_over,
}
import ./test_helpers/pretend_players { kind_move, moves_until, teaching_move }

with test_tabs

test "the page opens on one hungry sock, and the cat" {
  tab = open_tab("/")
  expect tab.is_visible("Argyle is crying, with a rumbling tummy.")
  expect tab.attribute(css(".sock"), "data-face") == "crying"
  expect tab.count(css(".rumble")) == 1 and tab.count(css(".cat")) == 1
}

test "the right care settles a sock, and the wrong care says what it wanted" {
  tab = open_tab("/")
  tab.click("Feed")
  expect tab.texts(css(".outcomes span")) == ["You fed Argyle, who was hungry."]
  expect tab.attribute(css(".stage .sock"), "data-face") == "happy"
  expect tab.count(css(".rumble")) == 0 and tab.is_disabled("Cuddle")
  tab.click("Next")
  tab.click("Tuck in")
  expect tab.texts(css(".outcomes span"))
    == ["You tucked Argyle in, who was restless and wanted to play."]
  expect tab.attribute(css(".stage .sock"), "data-face") == "fidgeting"
}

test "Argyle adopts Bobbin, and feeds it because of the cat" {
  tab = open_tab("/")
  give(tab, kind_first_day)
  expect tab.is_visible("Argyle has adopted Bobbin!")
  tab.click("Start the day")
  tab.click("Feed")
  expect tab.count(css(".thought")) == 0
  wait(2s)
  expect tab.texts(css(".thought text")) == ["Cat?", "Feed!"]
  expect tab.texts(css(".outcomes .is-missed span"))
    == ["Argyle fed Bobbin, who was lonely and wanted a cuddle."]
}

test "a reload in the middle of a round loses nothing, and repeats nothing" {
  tab = open_tab("/")
  give(tab, kind_first_day)
  tab.click("Start the day")
  tab.click("Feed")
  tab.reload()
  expect tab.count(css(".outcomes li")) == 2 and tab.is_disabled("Feed")
  tab.click("Next")
  expect tab.texts(css(".clock")) == ["Day 2 · Morning"]
}

test "two tabs take turns at one game" {
  (one, other) = (open_tab("/"), open_tab("/"))
  one.click("Feed")
  expect other.is_disabled("Play")
  other.click("Next")
  other.click("Play")
  expect one.texts(css(".outcomes span")) == ["You played with Argyle, who was restless."]
}

test "starting over asks first" {
  tab = open_tab("/")
  give(tab, kind_first_day)
  tab.click("Start over")
  tab.click("Cancel")
  expect tab.count(css(".stage .sock")) == 2
  confirm_start_over(tab)
  expect tab.count(css(".stage .sock")) == 1
  tab.reload()
  expect tab.texts(css(".clock")) == ["Day 1 · Sunrise"]
}

test "the game goes on with a damaged save, and with no room to save" {
  tab = open_tab("/")
  tab.store(:local, "your-pets-pet", "moth holes")
  tab.store(:unsent, "game", "moth holes")
  tab.reload()
  tab.set_storage_full(true)
  give(tab, ["Feed", "Play"])
  expect tab.texts(css(".clock")) == ["Day 1 · Noon"]
}

test "a full family fits a phone, and the clock doesn't cover the stage" {
  tab = open_after(moves_until(4, each(Phase.watching, Phase.bedtime), kind_move))
  tab.resize(360, 740)
  expect not tab.overflows_horizontally(css("html"))
    and not tab.overflows_horizontally(css(".playroom"))
  clock = tab.bounding_box(css(".clock"))
  expect clock.y + clock.height <= tab.bounding_box(css(".stage")).y
}

test "the game can be played by the keys alone, and a key that's pressed twice counts once" {
  tab = open_tab("/")
  for key in ["1", "3", "2", "5", "1", "4"] {
    tab.press(key)
    tab.press("1")
    tab.press("enter")
  }

  expect tab.is_visible("6 memories")
  tab.press("enter")
  for _ in 0..6 {
    for key in ["1", "enter", "enter"] { tab.press(key) }
  }

  tab.press("5")
  expect tab.texts(css(".clock")) == ["Day 2 · Make-believe"]
  expect tab.has_text(css(".outcomes"), "You did nothing for Argyle")
}

test "a key that's pressed in a dialog teaches nothing" {
  tab = open_tab("/")
  give(tab, ["Feed"])
  tab.click("1 memory")
  tab.press("1")
  tab.click("Close")
  expect tab.is_visible("1 memory")
}

test "the end of a round leaves the focus where the player put it" {
  tab = open_after(moves_until(3, :asking, kind_move))
  tab.click("Feed")
  tab.click("Bobbin")
  wait(5s)
  expect tab.is_visible("Next") and tab.is_focused("Bobbin")
}

test "no clicking about breaks the page" {
  set_time_limit(120s)
  tab = open_after(moves_until(4, each(Phase.asking, Phase.bedtime), kind_move))
  tab.run_random_steps(60)
}

test "the window shows the cat, the storm and the dark at the hours that have them" {
  tab = open_tab("/")
  var seen = List<List<Int>>()
  for care in kind_first_day {
    seen.push([tab.count(css(".cat")), tab.count(css(".storm")), tab.count(css(".moon"))])
    give(tab, [care])
  }

  expect seen == [[1, 0, 0], [0, 0, 0], [0, 1, 0], [0, 0, 0], [1, 0, 1], [0, 0, 1]]
}

test "a double click on Start the day doesn't press the care button that takes its place" {
  tab = open_after(moves_until(2, :adopting, kind_move))
  tab.resize(1024, 768)
  start = tab.bounding_box("Start the day")
  tab.double_click("Start the day")
  feed = tab.bounding_box(css(".cares button:first-child"))
  expect feed.y < start.y + start.height / 2.0 < feed.y + feed.height
  expect tab.is_visible("6 memories")
}

test "a key that's still held from the last moment teaches nothing in the next" {
  tab = open_tab("/")
  tab.key_down("1")
  tab.click("Next")
  tab.key_repeat("1")
  expect tab.texts(css(".readiness button")) == ["1 memory"]
}

test "the keyboard can reach everything that has a tooltip" {
  phase = each(Phase.all)
  tab = open_after(moves_until(if phase == :celebrating { 5 } else { 4 }, phase, teaching_move))
  expect tab.count(css("[data-tip]")) == tab.count(css("[data-tip]:is(button, [tabindex='0'])"))
}

test "a game after starting over looks just like a first game" {
  tab = open_after(moves_until(4, each(Phase.asking, Phase.bedtime), kind_move))
  tab.click(role(:tab, "Lint"))
  if tab.is_visible(role(:checkbox, "Cat")) { tab.click(role(:checkbox, "Cat")) } else { wait(21s) }
  confirm_start_over(tab)

  fresh = open_tab("/", browser: "another")
  while not fresh.is_visible("Lights out") {
    key = if fresh.count(css(".cares button:enabled")) > 0 { "2" } else { "enter" }
    for either in [tab, fresh] { either.press(key) }
    expect tab.screen() == fresh.screen()
  }
}

fn panels(tab: BrowserTab) -> List<Text> {
  tab.texts(css(".patch > h2, .readiness button")).map(text => Text(text.words().list()[0]))
}

test "on a phone the trees come straight after the controls, and Stage it shows the scene" {
  tab = open_after(moves_until(2, :bedtime, kind_move))
  is_rescue = each(false, true)
  if is_rescue { open_rescue(tab, "Good intentions") }
  tab.resize(390, 800)
  if each(true, false) { tab.reload() }
  (controls, trees) = (tab.bounding_box(css(".controls")), tab.bounding_box(css(".mind")))
  expect 0.0 <= trees.y - (controls.y + controls.height) < 20.0
  expect not tab.overflows_horizontally(css("html, .playroom"))
  tab.press_in(if is_rescue { "Try again" } else { "Lights out" }, "tab")
  expect tab.is_focused(role(:tab, "Argyle"))

  tab.scroll_by(css(".readiness"), 0.0, 550.0)
  tab.click(css(".readiness button"))
  tab.click("Stage it: memory 1")
  scene = tab.bounding_box(role(:group, "The scene"))
  expect 0.0 <= scene.y <= 800.0 - scene.height
  expect read_scene(tab) == "Crying, rumbling, cat"
  expect tab.is_visible(if is_rescue { "0 scenes used" } else { "3 scenes left tonight" })
}

test "the panels change places with the window's width, and the picked sock stays picked" {
  tab = open_after(moves_until(2, :bedtime, kind_move))
  tab.click(role(:tab, "Bobbin"))
  tab.resize(991, 800)
  expect panels(tab) == ["6", "Care", "Today's"]
  expect tab.bounding_box(css(".mind")).x == tab.bounding_box(css(".playroom")).x
  tab.resize(992, 800)
  expect panels(tab) == ["Care", "Today's", "6"]
  expect tab.bounding_box(css(".mind")).x > tab.bounding_box(css(".playroom")).x
  open_rescue(tab, "Cat person")
  tab.resize(390, 800)
  expect panels(tab) == ["30", "Cat", "Care"]
}
