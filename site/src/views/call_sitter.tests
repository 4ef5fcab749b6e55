// "Call the sitter", which caring.stet draws.
import test_tabs { BrowserTab, css, open_tab, role, wait }
import ../rules/situation { Example }
import ../test_helpers/page_steps {
  give, kind_first_day, open_after, open_rescue, open_second_morning, stage,
}
import ../test_helpers/par_scenes { scene }
import ../test_helpers/pretend_players { absent_move, kind_move, moves_until }

with test_tabs

const call = "Call the sitter"

fn next_morning(tab: BrowserTab) {
  tab.click("Lights out")
  if tab.is_visible("Start the day") { tab.click("Start the day") }
}

// A sock's memories, and how many situations it would get right.
fn mind_of(tab: BrowserTab, name: Str) -> List<Text> {
  tab.click(role(:tab, name))
  tab.texts(css(".readiness button")) + tab.texts(css(".readiness strong"))
}

test "the sitter is offered from day 2, just while Argyle is waiting in the player's own game" {
  tab = open_tab("/")
  for care in kind_first_day {
    for press in [care, "Next"] {
      expect not tab.is_visible(call)
      tab.click(press)
    }
  }

  expect tab.is_visible("Argyle has adopted Bobbin!") and not tab.is_visible(call)
  tab.click("Start the day")
  expect tab.is_visible(call)
  tab.click("Feed")
  expect not tab.is_visible(call)
  tab.click("Skip")
  expect not tab.is_visible(call)
  tab.click("Next")
  expect tab.is_visible(call)

  open_rescue(tab, "Good intentions")
  expect not tab.is_visible(call)
  tab.click("Feed")
  expect not tab.is_visible(call)
  tab.click("Back to my socks")
  tab.click(call)
  expect tab.is_visible("Lights out") and not tab.is_visible(call)
}

test "calling the sitter goes straight to make-believe, with the day filled in" {
  tab = open_second_morning(kind_first_day)
  tab.click(call)
  expect tab.is_visible("Day 2 · Make-believe") and tab.is_visible("3 scenes left tonight")
  expect tab.count(css(".gift, .outcomes li, .is-blank")) == 0
  expect tab.texts(css(".score")) == ["6/6", "3/6"]
  expect tab.texts(css(".suggestions button"))
    == ["Crying, cat", "Crying, rumbling", "Yawning, dark, storm, cat"]
  expect mind_of(tab, "Argyle") == ["12 memories", "60 of 64"]
  expect mind_of(tab, "Bobbin") == ["6 memories", "14 of 64"]
}

test "calling the sitter at noon leaves the morning as it was played" {
  tab = open_second_morning(kind_first_day)
  give(tab, ["Do nothing", "Do nothing"])
  tab.click(call)
  expect mind_of(tab, "Bobbin") == ["6 memories", "17 of 64"]
  expect mind_of(tab, "Argyle") == ["12 memories", "48 of 64"]
  tab.click("12 memories")
  expect tab.texts(css(".deed")).reversed()[6..8].all(deed => deed == "You did nothing for Argyle")
}

test "with the sitter every day and no scenes, the win comes on day 17" {
  set_time_limit(120s)
  tab = open_second_morning(kind_first_day)
  for day in 2..17 {
    expect tab.is_visible("Day {day} · Sunrise")
    tab.click(call)
    expect tab.is_visible("Day {day} · Make-believe")
    if day == 4 {
      expect tab.texts(css(".score")) == ["6/6", "5/6", "4/6", "1/6"]
      expect ["Argyle", "Bobbin", "Tuft", "Lint"].map(name => mind_of(tab, name)[0])
        == ["24 memories", "18 memories", "12 memories", "6 memories"]
    }

    next_morning(tab)
  }

  tab.click(call)
  expect tab.is_visible("Three generations got through the day!")
  expect tab.is_visible("They first got through a whole day on day 17.")
}

test "with the sitter and six scenes, the win comes on day 5, and the sitter is still offered" {
  tab = open_second_morning(kind_first_day)
  nights: List<List<Example>> = [
    [
      scene("Crying, cat", :cuddle),
      scene("Crying, rumbling", :feed),
      scene("Yawning, dark, storm, cat", :tuck_in),
    ],
    [scene("Fidgeting, storm", :cuddle), scene("Fidgeting, dark", :play)],
    [scene("Crying, rumbling, dark", :feed)],
  ]
  for scenes in nights {
    tab.click(call)
    stage(tab, scenes)
    next_morning(tab)
  }

  tab.click(call)
  expect tab.is_visible("Three generations got through the day!") and not tab.is_visible(call)
  tab.click("Keep playing")
  expect tab.is_visible("Day 5 · Make-believe") and tab.is_visible("3 scenes left tonight")
  next_morning(tab)
  expect tab.is_visible("Day 6 · Sunrise") and tab.is_visible(call)
}

test "a call reaches both tabs, stops the clock and is saved" {
  tabs = [open_second_morning(kind_first_day), open_tab("/")]
  expect tabs[0].count(role(:timer)) == 1
  tabs[each(0, 1)].click(call)
  for tab in tabs { expect tab.is_visible("Day 2 · Make-believe") }
  wait(1m)
  for tab in tabs {
    tab.reload()
    expect tab.texts(css(".clock, .readiness button")) == ["Day 2 · Make-believe", "12 memories"]
  }
}

test "the sitter has no key, and never takes the focus" {
  tab = open_second_morning(kind_first_day)
  for key in ["enter", "space", "6", "s", "c"] { tab.press(key) }
  expect tab.texts(css(".clock, .readiness button")) == ["Day 2 · Sunrise", "6 memories"]
  tab.press_in("Do nothing", "tab")
  expect tab.is_focused(call)
}

test "the sitter is below the cares, where a double click on Next doesn't reach" {
  tab = open_after(moves_until(2, :asking, kind_move))
  tab.resize(each(390, 1280), 800)
  expect not tab.overflows_horizontally(css("html, .playroom"))
  tab.click("Feed")
  wait(2s)
  next = tab.bounding_box("Next")
  tab.double_click("Next")
  expect tab.is_visible("Day 2 · Morning")
  (cares, button) = (tab.bounding_box(css(".cares")), tab.bounding_box(call))
  expect button.y >= cares.y + cares.height and button.y > next.y + next.height
}

test "a double click on the sitter stages no scene, and doesn't skip the win" {
  day = each(2, 17)
  tab = open_after(moves_until(day, :asking, absent_move))
  tab.resize(each(390, 1280), 800)
  tab.double_click(call)
  expect tab.is_visible(if day == 2 { "3 scenes left tonight" } else { "Keep playing" })
  expect tab.count(css("dialog")) == 0
}
