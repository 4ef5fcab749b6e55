import ./rules/habits { fits }
import ./rules/learning { learn }
import ./rules/situation { Example, Situation }

test "the one habit that a situation leads to in the drawing is the one that the sock uses" (
  history: List<Example>,
  situation: Situation,
) {
  if history.is_empty() { return }
  habits = learn(history)
  reached =
    lay_out(habits).ornaments.filter(it => it.shape is :habit(_) and fits(situation, it.path))
  expect reached.map(it => it.shape) == [Shape.habit(habits.habit_for(situation))]
}

fn reach(ornament: Ornament) -> Int {
  if ornament.shape is :habit(_) { column_width / 2 } else { column_width }
}

test "no two ornaments overlap" (history: List<Example>) {
  if history.is_empty() { return }
  ornaments = lay_out(learn(history)).ornaments
  for at, one in ornaments {
    for other in ornaments[..at] {
      expect one.y != other.y or (one.x - other.x).abs() >= reach(one) + reach(other)
    }
  }
}

test "each ornament hangs from the question that leads to it, with yes on the left" (
  history: List<Example>,
) {
  if history.is_empty() { return }
  ornaments = lay_out(learn(history)).ornaments
  for ornament in ornaments {
    answer = ornament.path.last() else continue
    above = ornaments.first_where(it => it.path == ornament.path[..ornament.path.size - 1])
    expect above?.shape == Shape.question(answer.question) and above?.x == ornament.hook_x
    expect (ornament.x < ornament.hook_x) == answer.is_yes
  }
}
