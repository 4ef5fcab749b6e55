// How the page puts the rules into words.
import ./rules/situation { Situation }

// As in "Bobbin is crying, with a rumbling tummy."
pub fn mood_text(situation: Situation) -> Text {
  tummy = if situation.is_rumbling { ", with a rumbling tummy" } else { "" }
  "{situation.signal.name}{tummy}"
}

pub fn room_text(situation: Situation) -> Text {
  light = if situation.is_dark { "dark" } else { "light" }
  weather = if situation.is_stormy { "stormy" } else { "calm" }
  cat = if situation.has_cat { "here" } else { "away" }
  "It's {light} and {weather}, and the cat is {cat}."
}
