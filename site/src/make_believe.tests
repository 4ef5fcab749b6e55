import test_tabs { BrowserTab, css, open_tab }
import ./visitor { give, open_rescue }

with test_tabs

const odd_scene = Situation { signal: :humming, is_dark: true }

fn picked(tab: BrowserTab) -> List<Text> {
  tab.texts(css(".signal[aria-pressed=true], .choices label:has(:checked)"))
}

fn pick_odd_scene(tab: BrowserTab) {
  visitor.set_scene(tab, odd_scene)
  expect picked(tab) == ["humming", "Dark"]
}

test "Try again leaves plain Crying, whether or not a scene has been used" {
  tab = open_tab("/")
  open_rescue(tab, "Good intentions")
  for used in [0, 1] {
    give(tab, List.filled(used, Text("Cuddle")))
    pick_odd_scene(tab)
    tab.click("Try again")
    expect picked(tab) == ["crying"] and tab.is_visible("0 scenes used")
  }
}
