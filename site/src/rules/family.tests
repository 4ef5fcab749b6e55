const noon = Occasion { day: 1, hour: 2 }
const crying = Situation { signal: :crying }
const yawning = Situation { signal: :yawning }

fn cares(family: Family, generation: Int) -> List<Care> {
  family.memories[generation].map(memory => memory.example.care)
}

test "doing nothing is remembered, and handed down" {
  var family = Family()
  family.adopt()
  family.adopt()
  family.tend(noon, [crying, yawning, crying], :nothing, :player)
  for generation in 0..3 { expect cares(family, generation) == [:nothing] }
}

test "a newly adopted sock inherits nothing" {
  var family = Family()
  family.tend(noon, [crying], :cuddle, :player)
  family.adopt()
  expect habits_from(family.memories[1]) is none
}

test "a lesson can't skip a generation" {
  var family = Family()
  family.tend(noon, [crying], :cuddle, :player)
  family.adopt()
  family.adopt()

  // The eldest knows to cuddle a crying sock, but the middle one has only been played with.
  family.tend(noon, [yawning, yawning, crying], :play, :player)
  expect cares(family, 2) == [:play]

  family.tend(noon, [yawning, crying, crying], :play, :player)
  expect cares(family, 1) == [:play, :cuddle]
  expect cares(family, 2) == [:play, :cuddle]
}

test "a past choice keeps its sources after the habit has been corrected" {
  var family = Family()
  family.adopt()
  family.tend(noon, [crying, crying], :feed, :player)
  family.tend(noon, [crying, crying], :cuddle, :player)
  expect family.memories[1][0].choice()?.habit == Habit { care: :feed, sources: [0] }
  expect family.memories[1][1].choice()?.habit == Habit { care: :cuddle, sources: [1] }
}

test "socks that are always in the same situation grow the same habits" (history: List<Example>) {
  var family = Family()
  family.adopt()
  for example in history {
    family.tend(noon, [example.situation, example.situation], example.care, :player)
  }

  expect habits_from(family.memories[0]) == habits_from(family.memories[1])
}
