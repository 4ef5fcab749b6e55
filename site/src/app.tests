import test_tabs { css, open_tab }

with test_tabs

test "the page opens on one hungry sock, and the cat" {
  tab = open_tab("/")
  expect tab.is_visible("Argyle is crying, with a rumbling tummy.")
  expect tab.attribute(css(".sock"), "data-face") == "crying"
  expect tab.count(css(".rumble")) == 1 and tab.count(css(".cat")) == 1
}
