import test_tabs { BoundingBox, BrowserTab, css }
import ../rules/players { careless_move, moves_until }
import ../visitor { open_after }

with test_tabs

fn open_careless(day: Int, width: Int, height: Int = 800) -> BrowserTab {
  tab = open_after(moves_until(day, :asking, careless_move))
  tab.resize(width, height)
  tab
}

fn frame(tab: BrowserTab) -> BoundingBox { tab.bounding_box(css(".zoomable-frame")) }

fn is_inside(inner: BoundingBox, outer: BoundingBox) -> Bool {
  outer.x <= inner.x
    and inner.x + inner.width <= outer.x + outer.width
    and outer.y <= inner.y
    and inner.y + inner.height <= outer.y + outer.height
}

// Where the tree is within its frame, and how large. Scrolling the page doesn't change this.
fn placement(tab: BrowserTab) -> List<F64> {
  (tree, around) = (tab.bounding_box(css(".mobile")), frame(tab))
  [tree.x - around.x, tree.y - around.y, tree.width].map(pixels => pixels.round())
}

test "a tree of any size has a frame at least 300 pixels high, which shows all of it" {
  set_time_limit(120s)
  tab = open_careless(each(2, 20, 60), 1280)
  for width in [1280, 900, 390] {
    tab.resize(width, 800)
    around = frame(tab)
    expect around.height >= 300.0
    expect tab.bounding_boxes(css(".charm, .tag")).all(box => is_inside(box, around))
  }
}

test "tabbing through a tree that isn't zoomed doesn't move it" {
  set_time_limit(120s)
  tab = open_careless(20, each(1280, 390))
  expect tab.count(css(".charm")) == 33
  before = placement(tab)
  tab.focus(css(".zoomable-frame"))
  for _ in 0..33 {
    tab.press("tab")
    expect tab.count(css(".charm:focus")) == 1 and placement(tab) == before
  }
}

fn zoom_in(tab: BrowserTab, times: Int) {
  for _ in 0..times { tab.press_in("Zoom in", "enter") }
  tab.focus(css(".zoomable-frame"))
}

fn focused_habit(tab: BrowserTab) -> BoundingBox { tab.bounding_box(css(".charm:focus")) }

test "in a zoomed tree, Tab and Shift+Tab bring each habit into the frame at the same size" {
  set_time_limit(120s)
  tab = open_careless(20, each(1280, 390))
  zoom_in(tab, 2)
  size = tab.bounding_box(css(".mobile")).width.round()
  var reached = Set<Text>()
  for key in List.filled(33, "tab") + List.filled(32, "shift+tab") {
    tab.press(key)
    reached.add(tab.name_of(css(".charm:focus")))
    expect is_inside(focused_habit(tab), frame(tab))
    expect tab.bounding_box(css(".mobile")).width.round() == size
  }

  expect reached.size == 33
}
