import random
import test_tabs { BoundingBox, BrowserTab, css, role, wait }
import ../test_helpers/page_steps { open_after }
import ../test_helpers/pretend_players { careless_move, moves_until }

with test_tabs

fn open_careless(day: Int, width: Int, height: Int = 800) -> BrowserTab {
  tab = open_after(moves_until(day, :asking, careless_move))
  tab.resize(width, height)
  tab
}

fn frame(tab: BrowserTab) -> BoundingBox { tab.bounding_box(css(".zoomable-frame")) }

fn is_inside(inner: BoundingBox, outer: BoundingBox) -> Bool {
  outer.x <= inner.x
    and inner.x + inner.width <= outer.x + outer.width
    and outer.y <= inner.y
    and inner.y + inner.height <= outer.y + outer.height
}

// Where the tree is within its frame, and how large. Scrolling the page doesn't change this.
fn placement(tab: BrowserTab) -> List<F64> {
  (tree, around) = (tab.bounding_box(css(".mobile")), frame(tab))
  [tree.x - around.x, tree.y - around.y, tree.width].map(pixels => pixels.round())
}

test "a tree of any size has a frame at least 300 pixels high, which shows all of it" {
  set_time_limit(120s)
  tab = open_careless(each(2, 20, 60), 1280)
  for width in [1280, 900, 390] {
    tab.resize(width, 800)
    around = frame(tab)
    expect around.height >= 300.0
    expect tab.bounding_boxes(css(".charm, .tag")).all(box => is_inside(box, around))
  }
}

test "tabbing through a tree that isn't zoomed doesn't move it" {
  set_time_limit(120s)
  tab = open_careless(20, each(1280, 390))
  expect tab.count(css(".charm")) == 33
  before = placement(tab)
  tab.focus(css(".zoomable-frame"))
  for _ in 0..33 {
    tab.press("tab")
    expect tab.count(css(".charm:focus")) == 1 and placement(tab) == before
  }
}

fn zoom_in(tab: BrowserTab, times: Int) {
  for _ in 0..times { tab.press_in("Zoom in", "enter") }
  tab.focus(css(".zoomable-frame"))
}

fn focused_habit(tab: BrowserTab) -> BoundingBox { tab.bounding_box(css(".charm:focus")) }

test "in a zoomed tree, Tab and Shift+Tab bring each habit into the frame at the same size" {
  set_time_limit(120s)
  tab = open_careless(20, each(1280, 390))
  zoom_in(tab, 2)
  size = tab.bounding_box(css(".mobile")).width.round()
  var reached = Set<Text>()
  for key in List.filled(33, "tab") + List.filled(32, "shift+tab") {
    tab.press(key)
    reached.add(tab.name_of(css(".charm:focus")))
    expect is_inside(focused_habit(tab), frame(tab))
    expect tab.bounding_box(css(".mobile")).width.round() == size
  }

  expect reached.size == 33
}

fn is_in_view(tab: BrowserTab, habit: BoundingBox) -> Bool {
  is_inside(habit, frame(tab)) and not habit.overlaps(tab.bounding_box(css(".zoomable-buttons")))
}

// The browser scrolls by whole pixels, so it may leave a fraction of one outside the window.
fn is_in_window(habit: BoundingBox, width: Int, height: Int) -> Bool {
  is_inside(habit, BoundingBox { x: 0.0, y: -1.0, width: F64(width), height: F64(height + 2) })
}

test "wherever a tree was left, the keyboard's next habit shows, and only a hidden one moves it" {
  set_time_limit(5m)
  (day, width, height) = each((3, 1280, 800), (20, 390, 800), (20, 900, 360))
  tab = open_careless(day, width, height)
  habits = tab.count(css(".charm"))
  var rng = random.new(width)
  for _ in 0..5 {
    for _ in 0..4 {
      tab.press_in(
        css(".zoomable-frame"),
        ["+", "+", "+", "-", "left", "right", "up", "down"][rng.below(8)],
      )
    }

    tab.press("tab")
    var at = 0
    for _ in 0..8 {
      step = if at == 0 or (at < habits - 1 and rng.below(4) > 0) { 1 } else { -1 }
      at += step
      was_in_view = is_in_view(tab, tab.bounding_boxes(css(".charm"))[at])
      before = placement(tab)
      tab.press(if step == 1 { "tab" } else { "shift+tab" })
      (habit, after) = (focused_habit(tab), placement(tab))
      expect is_in_view(tab, habit) and is_in_window(habit, width, height)
      expect after[2] == before[2] and (after == before) == was_in_view
    }
  }
}

test "the keyboard's habit stays in view when the window changes size" {
  tab = open_careless(6, 390)
  zoom_in(tab, 4)
  tab.press("tab")
  tab.resize(900, 800)
  expect is_in_view(tab, focused_habit(tab))
}

test "the keyboard's habit stays in view when the tree grows under it" {
  tab = open_careless(6, 900)
  tab.click(role(:tab, "Bobbin"))
  zoom_in(tab, 2)

  // Bobbin's tree changes a beat after Argyle's, which leaves time to get back into it.
  tab.press("2")
  tab.press_in(css(".zoomable-frame"), "tab")
  before = tab.texts(css(".question"))
  wait(5s)
  expect tab.texts(css(".question")) != before
  expect is_in_view(tab, focused_habit(tab))
}

test "at full zoom in the widest frame, the last habit still fits beside the zoom buttons" {
  set_time_limit(120s)
  tab = open_careless(20, 980)
  zoom_in(tab, 4)
  expect tab.is_disabled("Zoom in")
  tab.press_in("Zoom in", "shift+tab")
  expect is_in_view(tab, focused_habit(tab))
}

test "a click or a tap opens a habit that's partly out of view, and leaves the tree where it is" {
  set_time_limit(120s)
  tab = open_careless(20, 1280)
  zoom_in(tab, 2)
  (around, before) = (frame(tab), placement(tab))
  cut = tab.bounding_boxes(css(".charm > circle"))
      .first_where(it => it.x < around.x < it.x + it.width - 8.0)
    else panic("the frame's left edge should cut a habit")
  (x, y) = (4.0, cut.y + cut.height / 2.0 - around.y)
  if each(true, false) {
    tab.point_at(css(".zoomable-frame"), x, y)
    tab.pointer_down()
    tab.pointer_up()
  } else {
    tab.finger_down(css(".zoomable-frame"), x, y)
    tab.finger_up()
  }

  expect tab.count(role(:dialog)) == 1 and placement(tab) == before
  tab.click("Close")
  expect placement(tab) == before
}
