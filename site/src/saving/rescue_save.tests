import json
import ../rules/attempt { attempt_of }
import ../rules/rescues { Rescue }
import ../rules/situation { Example }
import ../test_helpers/name_damage { with_a_name_damaged }
import ../test_helpers/par_scenes { done_right, good_intentions_scenes, scene, solution }

// This is none if the text is damaged.
fn loaded(text: Str) -> Logbook? {
  var save = RescueSave()
  if save.load(Text(text)) { save.logbook } else { none }
}

fn save_of(rescue: Rescue, scenes: List<Example>, best_scenes: List<Example>) -> Text {
  json.fill(
    `{"logbook":{"records":[[?,{"scenes":?,"best_scenes":?}]]}}`,
    rescue,
    scenes,
    best_scenes,
  )
}

test "every name in the saved rescues has to be there, and be one that's written" {
  text = save_of(:good_intentions, good_intentions_scenes()[..2], good_intentions_scenes())
  expect loaded(text)?.best(:good_intentions) == 8
  for damaged in with_a_name_damaged(text) { expect loaded(damaged) is none }
}

// How many of these scenes it takes to finish the rescue, if they do.
fn finished_after(rescue: Rescue, scenes: [Example]) -> Int? {
  attempt = attempt_of(rescue, scenes)
  if attempt.is_done { attempt.scenes.size } else { none }
}

test "saved rescues are damaged just when no play could have left them so" {
  set_time_limit(120s)
  chosen = each(Rescue.all)
  (par, slip) = (solution(chosen), scene("Crying, rumbling", :nothing))
  mended = [slip, done_right(slip.situation)]
  lists: List<List<Example>> = [
    [],
    par[1..],
    par,
    mended + par,
    par + par[..1],
    par + [slip],
    par + mended,
    [slip] + par,
  ]
  finishes = lists.map(scenes => finished_after(chosen, scenes))
  for at, scenes in lists {
    for best_at, best in lists {
      is_real_best = best.is_empty() or finishes[best_at] == best.size
      is_possible = match finishes[at] {
        none => is_real_best
        some(count) => is_real_best and count == scenes.size and 0 < best.size <= count
      }

      expect (loaded(save_of(chosen, scenes, best)) is not none) == is_possible
    }
  }
}
