import test_tabs { css }
import ../rules/game { Move }
import ../rules/situation { Care }
import ../test_helpers/page_steps { open_after }

with test_tabs

test "every decision has a margin in its thought bubble" {
  // A sock that has had just one kind of care gives that kind.
  care = each(Care.all)
  first_day = List.filled(6, care).flat_map(it => [Move.care(it), :go_on])
  tab = open_after(first_day + [Move.go_on, :care(care)])
  for width in [1280, 390] {
    tab.resize(width, 800)
    (bubble, words) = (tab.bounding_box(css(".thought path")), tab.bounding_box(css(".decision")))
    margin = min(words.x - bubble.x, bubble.x + bubble.width - words.x - words.width)
    expect margin >= bubble.width / 16.0
  }
}
