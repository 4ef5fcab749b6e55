// The claims on reasons rest on `Situation.answers`, and say nothing of how an answer is worded.
test situation_text {
  Situation { signal: :crying, has_cat: true }      => "Crying, cat"
  Situation { signal: :yawning, is_stormy: true }   => "Yawning, storm"
  Situation { signal: :fidgeting, is_dark: true }   => "Fidgeting, dark"
  Situation { signal: :humming, is_rumbling: true } => "Humming, rumbling"
}

test room_text {
  Situation { signal: :crying, has_cat: true }   => "It's light and calm, and the cat is here."
  Situation { signal: :crying, is_stormy: true } => "It's light and stormy, and the cat is away."
  Situation { signal: :crying, is_dark: true }   => "It's dark and calm, and the cat is away."
}

test "a habit is quoted with all that the sock ruled out" {
  reasons = Question.all.map(question => Answer { question, is_yes: false })
  expect habit_text(reasons[..4], :tuck_in) == "No cat, no storm, not dark, no rumbling: tuck in"
  expect habit_text(reasons[4..], :nothing)
    == "Not crying, not yawning, not fidgeting, not humming: do nothing"
}
