import ../test_helpers/par_scenes {
  corrections, done_right, good_intentions_scenes, scene, solution,
}
import ../test_helpers/pretend_players { as_if_by_hand, kind_move, moves_until }
import ./game { replay }

fn scores(attempt: Attempt) -> List<Int> {
  attempt.family.memories[..3].map(own => score(examples_in(own)))
}

test "each family starts as its sitter left it" {
  (rescue, expected, memories, socks) = each(
    (Rescue.good_intentions, [60, 25, 20], 18, 3),
    (Rescue.early_to_bed, [34, 16, 10], 18, 3),
    (Rescue.never_a_dull_moment, [54, 31, 24], 24, 4),
    (Rescue.under_the_covers, [36, 14, 12], 24, 4),
    (Rescue.cat_person, [46, 24, 23], 30, 4),
  )
  attempt = Attempt(rescue)
  expect scores(attempt) == expected and not attempt.is_done
  expect attempt.family.memories[0].size == memories and attempt.family.size() == socks
}

test "eight scenes rescue Good intentions, and then it takes no more scenes" {
  expect scores(attempt_of(:good_intentions, good_intentions_scenes()[..5])) == [60, 56, 32]
  nearly = attempt_of(:good_intentions, good_intentions_scenes()[..7])
  expect scores(nearly) == [60, 60, 64] and not nearly.is_done
  done = attempt_of(:good_intentions, good_intentions_scenes())
  expect scores(done) == [64, 64, 64] and done.is_done
  expect attempt_of(:good_intentions, good_intentions_scenes() + [scene("Crying", :feed)]) == done
}

test "a wrong scene counts, and so does a repeated one" {
  wrong = scene("Crying, rumbling", :nothing)
  expect scores(attempt_of(:good_intentions, [wrong])) == [52, 24, 16]
  done = attempt_of(
    :good_intentions,
    [each(wrong, good_intentions_scenes()[0])] + good_intentions_scenes(),
  )
  expect done.is_done and done.scenes.size == 9
}

test "correcting each misleading memory isn't enough, but a few more scenes make par" {
  (rescue, count, expected) = each(
    (Rescue.early_to_bed, 10, [64, 64, 58]),
    (Rescue.never_a_dull_moment, 11, [64, 44, 49]),
    (Rescue.under_the_covers, 18, [64, 64, 60]),
    (Rescue.cat_person, 21, [64, 64, 44]),
  )
  expect corrections(rescue).size == count
  expect scores(attempt_of(rescue, corrections(rescue))) == expected
  done = attempt_of(rescue, solution(rescue))
  expect done.is_done and done.scenes == solution(rescue) and done.scenes.size == rescue.par
}

// Whether up to `spare` more scenes, of the situations from `first` on, can finish this attempt.
fn can_finish(attempt: Attempt, spare: Int, first: Int) -> Bool {
  if attempt.is_done or spare == 0 { return attempt.is_done }
  for at in first..all_situations.size {
    var next = copy attempt
    next.act_out(done_right(all_situations[at]))
    if can_finish(next, spare - 1, at + 1) { return true }
  }

  false
}

// A sock does what was last done for it in a situation, so every way to finish has the corrections,
// and ends with the right care for each situation that it uses. Their order doesn't change a tree.
test "no family can be put right in fewer scenes than par" {
  set_time_limit(120s)
  rescue = each(Rescue.all)
  corrected = attempt_of(rescue, corrections(rescue))
  spare = rescue.par - corrected.scenes.size
  expect spare > 0 and not can_finish(corrected, spare - 1, 0)
}

test "counting the scenes that finish a rescue agrees with acting them out" (
  rescue: Rescue,
  extra: List<(u8, Example, Bool)>,
) {
  var scenes = solution(rescue)
  for (at, staged, is_mended) in extra {
    scenes.insert(at % (scenes.size + 1), staged)
    if is_mended { scenes.push(done_right(staged.situation)) }
  }

  attempt = attempt_of(rescue, scenes)
  expect scenes_to_finish(rescue, scenes)
    == if attempt.is_done { attempt.scenes.size } else { none }
}

test "a rescued family learns just what the player's own would" (scenes: [Example; 3]) {
  evening = moves_until(3, :bedtime, kind_move)
  own = replay(evening + scenes.flat_map(it => [:pretend(it), :go_on]))
  expect as_if_by_hand(attempt_of(:good_intentions, scenes).family) == own.family.memories
}
