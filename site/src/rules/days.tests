test "socks share a room, and each has six different needs in a day" (days_later: u8) {
  day = 2 + Int(days_later)
  eldest = day_of(day, 0)
  for generation in 0..4 {
    hours = day_of(day, generation)
    expect Set.of(hours.map(need_in)).size == 6
    for hour, situation in hours {
      expect situation.is_dark == (hour >= 4)
      expect situation.is_stormy == eldest[hour].is_stormy
      expect situation.has_cat == eldest[hour].has_cat
    }
  }
}

test "the second day opens with the cat, a hungry eldest and a lonely newcomer" {
  (eldest, newcomer) = (day_of(2, 0)[0], day_of(2, 1)[0])
  expect eldest.has_cat and need_in(eldest) == :hungry and need_in(newcomer) == :lonely
}
