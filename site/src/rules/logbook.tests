import ../test_helpers/par_scenes { good_intentions_scenes, scene, solution }
import ./attempt { attempt_of }

fn save(edit logbook: Logbook, rescue: Rescue, scenes: [Example]) {
  seen = logbook.record(rescue).scenes
  expect logbook.keep(attempt_of(rescue, scenes), seen)
}

test "a best is the fewest scenes of any finished attempt, in whichever order they came" {
  nine = [scene("Crying, rumbling", :nothing)] + good_intentions_scenes()
  (first, second) = each((nine, good_intentions_scenes()), (good_intentions_scenes(), nine))
  var logbook = Logbook()
  save(edit logbook, :good_intentions, first[..7])
  expect logbook.best(:good_intentions) is none
  save(edit logbook, :good_intentions, first)
  save(edit logbook, :good_intentions, [])
  expect logbook.best(:good_intentions) == first.size
  save(edit logbook, :good_intentions, second)
  expect logbook.best(:good_intentions) == 8 and logbook.record(:good_intentions).scenes == second
}

test "each rescue has a record of its own, which reads back" {
  var logbook = Logbook()
  for rescue in Rescue.all {
    expect logbook.best(rescue) is none and logbook.record(rescue).scenes.is_empty()
    save(edit logbook, rescue, solution(rescue))
  }

  read_back = json.decode<Logbook>(json.encode(logbook))
  expect Rescue.all.filter_map(rescue => read_back.best(rescue)) == [8, 11, 14, 19, 23]
}

test "an attempt isn't saved over scenes that the player hadn't seen" {
  var logbook = Logbook()
  save(edit logbook, :good_intentions, good_intentions_scenes()[..2])
  before = copy logbook
  expect not logbook.keep(
    attempt_of(:good_intentions, good_intentions_scenes()),
    good_intentions_scenes()[..each(0, 1, 7)],
  )
  expect logbook == before
}

test "saved scenes that don't finish a rescue aren't a best, and don't keep a real one out" {
  var logbook = Logbook()
  logbook.records[:good_intentions] = Record {
    scenes: [],
    best_scenes: good_intentions_scenes()[..7],
  }

  expect logbook.best(:good_intentions) is none
  save(edit logbook, :good_intentions, good_intentions_scenes())
  expect logbook.best(:good_intentions) == 8
}
