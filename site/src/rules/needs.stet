// What a sock really wants. This judges the care that's given, and no caregiver gets to read it.
import ./situation { Care, Example, Situation }

pub table Need | care: Care {
  hungry       | :feed
  lonely       | :cuddle
  sleepy       | :tuck_in
  bored        | :play
  scared       | :cuddle
  restless     | :play
  content      | :nothing
}

pub fn need_in(situation: Situation) -> Need {
  if situation.is_rumbling { return :hungry }
  match situation.signal {
    :crying => :lonely
    :yawning => if situation.is_dark { :sleepy } else { :bored }
    :fidgeting => if situation.is_stormy { :scared } else { :restless }
    :humming => :content
  }
}

pub fn is_met(example: Example) -> Bool {
  claim result == is_right(example)

  example.care == need_in(example.situation).care
}

// When each kind of care is right, according to the care label that the player sees.
pub spec fn is_right(example: Example) -> Bool {
  Situation { signal, is_rumbling, is_dark, is_stormy, .. } = example.situation
  if is_rumbling { return example.care == :feed }
  match example.care {
    :feed => false
    :cuddle => signal == :crying or (signal == :fidgeting and is_stormy)
    :play => (signal == :yawning and not is_dark) or (signal == :fidgeting and not is_stormy)
    :tuck_in => signal == :yawning and is_dark
    :nothing => signal == :humming
  }
}

// So any habit that depends on the cat is an accident.
pub proof fn the_cat_never_matters(situation: Situation) {
  claim need_in(Situation { ..situation, has_cat: not situation.has_cat }) == need_in(situation)
}

expect need_in(Situation { signal: :humming, is_rumbling: true }) == :hungry
expect need_in(Situation { signal: :crying, is_dark: true, is_stormy: true }) == :lonely
expect need_in(Situation { signal: :yawning, is_dark: true }) == :sleepy
expect need_in(Situation { signal: :yawning, is_stormy: true }) == :bored
expect need_in(Situation { signal: :fidgeting, is_stormy: true }) == :scared
expect need_in(Situation { signal: :fidgeting, is_dark: true }) == :restless
expect is_met(Example { situation: Situation { signal: :humming }, care: :nothing })
expect not is_met(Example { situation: Situation { signal: :crying }, care: :nothing })
