// A page test can't set the browser's font size, so test/reach.mjs tries that, on every screen.
import test_tabs { BrowserTab, css, open_blank_tab, wait }
import ./test_helpers/page_steps { give, only_meals, open_rescue }

with test_tabs

fn open_phone(width: Int) -> BrowserTab {
  tab = open_blank_tab()
  tab.add_touch_screen()
  tab.resize(width, 800)
  tab.visit("/")
  tab
}

// How many controls are wholly inside the stage's panel.
fn whole_controls(tab: BrowserTab) -> Int {
  expect not tab.overflows_horizontally(css("html"))
  panel = tab.bounding_box(css(".playroom"))
  tab.bounding_boxes(css(".controls :is(button, label)"))
    .count(it => { panel.x <= it.x and it.x + it.width <= panel.x + panel.width })
}

test "a day can be played to its end on a narrow phone" {
  set_time_limit(120s)
  tab = open_phone(each(195, 260, 320))
  give(tab, only_meals)
  tab.tap("Start the day")
  expect whole_controls(tab) == 5 + 1
  tab.tap("Call the sitter")
  suggested = tab.count(css(".suggestions button"))
  expect suggested > 0 and whole_controls(tab) == suggested + 4 + 4 + 5 + 1

  // The page is scrolled to each button, so without a pause this could be half of a double tap.
  wait(1s)
  tab.tap("Lights out")
  expect tab.is_visible("Day 3 · Sunrise")
}

test "a rescue's scene can be staged on a narrow phone" {
  set_time_limit(120s)
  tab = open_phone(each(195, 260, 320))
  open_rescue(tab, "Never a dull moment")
  expect whole_controls(tab) == 4 + 4 + 5 + 1
  for label in ["humming", "Do nothing", "Skip"] { tab.tap(label) }
  expect tab.is_visible("1 scene used") and tab.is_visible("Next")
  expect whole_controls(tab) == 1 + 5 + 3 + 1
}
