// What happens on each day. The days are the same in every game, so the only thing that makes one
// family differ from another is what the player did.
import random
import ./needs { Need, need_in }
import ./situation { Signal, Situation }

pub const hours_in_day = 6
const first_dark_hour = 4

// With this seed, the first adopted sock arrives in tears while the cat is in the room.
const seed = 371

// On the first day, the cat happens to turn up for both meals.
const first_day: List<Situation> = [
  Situation { signal: :crying, is_rumbling: true, has_cat: true },
  Situation { signal: :fidgeting },
  Situation { signal: :crying, is_stormy: true },
  Situation { signal: :humming },
  Situation { signal: :fidgeting, is_rumbling: true, is_dark: true, has_cat: true },
  Situation { signal: :yawning, is_dark: true },
]

// One sock's situation at each hour. All the socks share a room, but each has moods of its own,
// and has a different need at every hour, so that no single habit can get through a day.
pub fn day_of(day: Int, generation: Int) -> List<Situation> {
  if day == 1 { return first_day }
  var hours = room_on(day)
  var rng = random.stream(seed + 1 + generation, day)
  loop {
    for edit hour in hours {
      hour.signal = Signal.all[rng.below(Signal.all.size)]
      hour.is_rumbling = rng.below(hours_in_day) == 0
    }

    if Set.of(hours.map(need_in)).size == hours_in_day { return hours }
  }
}

fn room_on(day: Int) -> List<Situation> {
  var rng = random.stream(seed, day)
  hours = List.filled_by(hours_in_day, hour => hour)
  stormy_hours = rng.sample(hours, 2)
  cat_hours = rng.sample(hours, 3)
  hours.map(hour => Situation {
    signal: :humming,
    is_dark: hour >= first_dark_hour,
    is_stormy: stormy_hours.has(hour),
    has_cat: cat_hours.has(hour),
  })
}
