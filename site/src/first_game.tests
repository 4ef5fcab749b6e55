// "A first game" in README.md, step by step. If this has to change, so does that.
import test_tabs { BrowserTab, css, open_tab, wait }
import ./rules/situation { all_situations }
import ./test_helpers/page_steps { give }
import ./test_helpers/par_scenes { done_right }
import ./words { care_title, situation_text }

with test_tabs

fn act_out_muddles(tab: BrowserTab) {
  while tab.texts(css(".suggestions button")).first() is some(muddle) {
    situation = all_situations.first_where(it => situation_text(it) == muddle)
    give(tab, [Text(care_title(done_right(situation else panic("no such scene")).care))])
  }
}

test "README's first game runs as shown" {
  set_time_limit(120s)
  tab = open_tab("/")
  tab.click("No hurry")
  expect tab.is_visible("Argyle is crying, with a rumbling tummy.")
  give(tab, ["Feed", "Play", "Cuddle", "Do nothing", "Feed", "Tuck in"])
  expect tab.is_visible("Argyle has adopted Bobbin!")

  for label in ["Start the day", "Feed"] { tab.click(label) }
  wait(2s)
  expect tab.is_visible("Argyle fed Bobbin, who was lonely and wanted a cuddle.")
  tab.click("Why did Argyle do that?")
  expect tab.texts(css(".belief q")) == ["Cat: feed."]

  for label in ["Close", "Next", "Call the sitter"] { tab.click(label) }
  expect tab.texts(css(".suggestions [aria-pressed=true]")) == ["Crying, cat"]
  tab.click("Cuddle")
  wait(2s)
  expect tab.is_visible("Argyle cuddled Bobbin, who was lonely.")
  tab.click("Next")

  for _ in 3..=5 {
    act_out_muddles(tab)
    tab.click("Lights out")
    if tab.is_visible("Start the day") { tab.click("Start the day") }
    tab.click("Call the sitter")
  }

  expect tab.is_visible("They first got through a whole day on day 5.")
}
