// The page on a small screen. A page test can't set the browser's font size, so test/reach.mjs
// tries that, on every screen.
import test_tabs { BrowserTab, css, open_blank_tab, role, wait }
import ./rules/game { Phase }
import ./test_helpers/page_steps { give, only_meals, open_after, open_rescue, read_scene }
import ./test_helpers/par_scenes { scene }
import ./test_helpers/pretend_players { kind_move, moves_until }

with test_tabs

fn open_phone(width: Int) -> BrowserTab {
  tab = open_blank_tab()
  tab.add_touch_screen()
  tab.resize(width, 800)
  tab.visit("/")
  tab
}

// How many controls are wholly inside the stage's panel.
fn whole_controls(tab: BrowserTab) -> Int {
  expect not tab.overflows_horizontally(css("html"))
  panel = tab.bounding_box(css(".playroom"))
  tab.bounding_boxes(css(".controls :is(button, label)"))
    .count(it => { panel.x <= it.x and it.x + it.width <= panel.x + panel.width })
}

test "a day can be played to its end on a narrow phone" {
  set_time_limit(120s)
  tab = open_phone(each(195, 260, 320))
  give(tab, only_meals)
  tab.tap("Start the day")
  expect whole_controls(tab) == 5 + 1
  tab.tap("Call the sitter")
  suggested = tab.count(css(".suggestions button"))
  expect suggested > 0 and whole_controls(tab) == suggested + 4 + 4 + 5 + 1

  // The page is scrolled to each button, so without a pause this could be half of a double tap.
  wait(1s)
  tab.tap("Lights out")
  expect tab.is_visible("Day 3 · Sunrise")
}

test "a rescue's scene can be staged on a narrow phone" {
  set_time_limit(120s)
  tab = open_phone(each(195, 260, 320))
  open_rescue(tab, "Never a dull moment")
  expect whole_controls(tab) == 4 + 4 + 5 + 1
  for label in ["humming", "Do nothing", "Skip"] { tab.tap(label) }
  expect tab.is_visible("1 scene used") and tab.is_visible("Next")
  expect whole_controls(tab) == 1 + 5 + 3 + 1
}

test "a full family fits a phone, and the clock doesn't cover the stage" {
  tab = open_after(moves_until(4, each(Phase.watching, Phase.bedtime), kind_move))
  tab.resize(360, 740)
  expect not tab.overflows_horizontally(css("html"))
    and not tab.overflows_horizontally(css(".playroom"))
  clock = tab.bounding_box(css(".clock"))
  expect clock.y + clock.height <= tab.bounding_box(css(".stage")).y
}

fn panels(tab: BrowserTab) -> List<Text> {
  tab.texts(css(".patch > h2, .readiness button")).map(text => Text(text.words().list()[0]))
}

test "on a phone the trees come straight after the controls, and Stage it shows the scene" {
  tab = open_after(moves_until(2, :bedtime, kind_move))
  is_rescue = each(false, true)
  if is_rescue { open_rescue(tab, "Good intentions") }
  tab.resize(390, 800)
  if each(true, false) { tab.reload() }
  (controls, trees) = (tab.bounding_box(css(".controls")), tab.bounding_box(css(".mind")))
  expect 0.0 <= trees.y - (controls.y + controls.height) < 20.0
  expect not tab.overflows_horizontally(css("html, .playroom"))
  tab.press_in(if is_rescue { "Try again" } else { "Lights out" }, "tab")
  expect tab.is_focused(role(:tab, "Argyle"))

  tab.scroll_by(css(".readiness"), 0.0, 550.0)
  tab.click(css(".readiness button"))
  tab.click("Stage it: memory 1")
  scene = tab.bounding_box(role(:group, "The scene"))
  expect 0.0 <= scene.y <= 800.0 - scene.height
  expect read_scene(tab) == "Crying, rumbling, cat"
  expect tab.is_visible(if is_rescue { "0 scenes used" } else { "3 scenes left tonight" })
}

test "the panels change places with the window's width, and the picked sock stays picked" {
  tab = open_after(moves_until(2, :bedtime, kind_move))
  tab.click(role(:tab, "Bobbin"))
  tab.resize(991, 800)
  expect panels(tab) == ["6", "Care", "Today's"]
  expect tab.bounding_box(css(".mind")).x == tab.bounding_box(css(".playroom")).x
  tab.resize(992, 800)
  expect panels(tab) == ["Care", "Today's", "6"]
  expect tab.bounding_box(css(".mind")).x > tab.bounding_box(css(".playroom")).x
  open_rescue(tab, "Cat person")
  tab.resize(390, 800)
  expect panels(tab) == ["30", "Cat", "Care"]
}

// How many of these are in each row, from the top.
fn rows_of(tab: BrowserTab, selector: Str) -> List<Int> {
  var counts = Map<Int, Int>()
  for box in tab.bounding_boxes(css(selector)) {
    counts.get_or_insert(box.y.to_int() else panic("a box has a place"), 0) += 1
  }

  counts.values()
}

test "the cares and the signals each have one row at 360 pixels wide, and wrap at 359" {
  set_time_limit(120s)
  tab = open_phone(360)
  give(tab, only_meals)
  for label in ["Start the day", "Call the sitter"] { tab.tap(label) }
  expect rows_of(tab, ".cares button") == [5] and rows_of(tab, ".signal") == [4]
  tab.resize(359, 800)
  expect rows_of(tab, ".cares button") == [3, 2] and rows_of(tab, ".signal") == [2, 2]
}
