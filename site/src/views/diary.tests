import test_tabs { BrowserTab, css, open_tab, wait }
import ../test_helpers/page_steps { give, only_meals, open_after, open_rescue, open_second_morning }
import ../test_helpers/pretend_players { half_day_out, kind_move, moves_until }

with test_tabs

test "the diary lists what the player did, newest first, and the pet waits while it's read" {
  tab = open_tab("/")
  give(tab, ["Feed", "Do nothing"])
  tab.click("2 memories")
  expect tab.texts(css("td")).filter(text => not text.is_empty()) == [
    "2", "Day 1, morning", "Fidgeting", "You did nothing for Argyle", "Misleading",
    "1", "Day 1, sunrise", "Crying, rumbling, cat", "You fed Argyle", "Good",
  ]
  wait(1m)
  tab.press("escape")
  expect not tab.is_disabled("Cuddle")
}

test "a replaced memory is kept, and can still be traced" {
  tab = open_after(moves_until(2, :bedtime, kind_move))
  give(tab, ["Cuddle"])
  tab.click("Bobbin")
  tab.click("7 memories")
  expect tab.has_text(css("tr", showing: "Day 2, sunrise"), "Replaced")
  tab.click("Why memory 1?")
  expect tab.texts(css(".belief q")) == ["Cat: feed."]
}

test "a long diary calls a memory replaced just when a later one has its situation" {
  tab = open_after(moves_until(12, :asking, kind_move))
  tab.click("66 memories")

  // The newest memory comes first.
  var seen = Set<Text>(), replaced = 0
  cells = tab.texts(css("td")).filter(text => not text.is_empty())
  for row in cells.chunks(5) {
    (situation, lesson) = (row[2], row[4])
    expect lesson == if seen.has(situation) { "Replaced" } else { "Good" }
    replaced += Int(seen.has(situation))
    seen.add(situation)
  }

  expect replaced > 0
}

test "in a rescue, Argyle's days were the sitter's and its scenes are the player's" {
  tab = open_tab("/")
  open_rescue(tab, "Early to bed")
  give(tab, ["Do nothing"])
  tab.click("19 memories")
  deeds = tab.texts(css(".deed"))
  expect deeds.size == 19 and deeds[0] == "You did nothing for Argyle"
  expect deeds[1..].all(deed => deed.starts_with("The sitter "))
}

test "in the player's own game, only the moments that the sitter took are the sitter's" {
  tab = open_after(half_day_out())
  give(tab, ["Cuddle"])
  tab.click("Lights out")
  tab.click("Start the day")
  give(tab, ["Feed", "Feed", "Feed"])
  tab.click("16 memories")
  deeds = tab.texts(css(".deed")).reversed()
  expect deeds.map(deed => Text(deed.words().list()[0]))
    == List.filled(8, Text("You")) + List.filled(4, Text("The")) + List.filled(4, Text("You"))

  tab.click("Close")
  tab.click("Bobbin")
  tab.click("10 memories")
  expect tab.texts(css(".deed")).count(deed => deed.starts_with("Argyle ")) == 10
}

// What the diary that this button opens says happened, oldest first.
fn deeds_in(tab: BrowserTab, button: Str) -> List<Text> {
  tab.click(button)
  deeds = tab.texts(css(".deed")).reversed()
  tab.click("Close")
  deeds
}

test "the sitter's one moment stays the sitter's between the player's, and past a rescue" {
  tab = open_second_morning(only_meals)
  give(tab, List.filled(5, Text("Do nothing")))
  tab.click("Call the sitter")
  expect tab.texts(css(".pair strong"))[0] == "You and sitter"
  expect tab.texts(css(".score")) == ["1/6", "1/6"]
  give(tab, ["Cuddle"])
  own = deeds_in(tab, "13 memories")
  expect own[10..]
    == ["You did nothing for Argyle", "The sitter tucked Argyle in", "You cuddled Argyle"]
  expect own.count(deed => deed.starts_with("The sitter ")) == 1

  open_rescue(tab, "Early to bed")
  expect deeds_in(tab, "18 memories").count(deed => deed.starts_with("The sitter ")) == 18
  tab.click("Back to my socks")
  expect deeds_in(tab, "13 memories") == own
}
