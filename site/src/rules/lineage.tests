import ../test_helpers/pretend_players { kind_move, moves_until }
import ./family { Occasion }
import ./game { replay }
import ./situation { Example }

test "every trail from the youngest goes through cited examples of the same care, to the eldest" {
  memories = replay(moves_until(8, :asking, kind_move)).family.memories
  for at, start in memories[3] {
    trail = finish_trail(memories, 3, [at])
    expect trail.size == 4
    for step in 1..4 {
      expect sources_of(memories[4 - step][trail[step - 1]]).has(trail[step])
      expect memories[3 - step][trail[step]].example.care == start.example.care
    }
  }
}

test "a trail takes the source that's most like the situation, and the newer of two that tie" {
  memories = [
    Situation { signal: :crying, has_cat: true },
    Situation { signal: :crying, is_dark: true },
    Situation { signal: :humming, is_stormy: true },
  ].map(situation => Memory {
    example: Example { situation, care: :feed },
    occasion: Occasion { day: 1, hour: none },
    giver: :player,
  })

  expect most_like(Situation { signal: :crying }, memories, [0, 1, 2]) == 1
}
