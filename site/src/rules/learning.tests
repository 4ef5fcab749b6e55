import ./habits { fits }
import ./needs { need_in }
import ./situation { Signal, all_situations }

fn example(signal: Signal, care: Care, has_cat: Bool = false) -> Example {
  Example { situation: Situation { signal, has_cat }, care }
}

fn leaf(care: Care, sources: [Int]) -> Habits { :leaf(Habit { care, sources }) }

test "one example becomes a habit for everything, even if it's of doing nothing" {
  expect learn([example(:crying, :nothing)]) == leaf(:nothing, [0])
}

test "a coincidence is learned as a rule, until an example tells the two apart" {
  var history: List<Example> = [example(:crying, :cuddle, has_cat: true), example(:yawning, :play)]
  expect learn(history) == :fork(:cat, leaf(:cuddle, [0]), leaf(:play, [1]))

  history.push(example(:yawning, :play, has_cat: true))
  expect learn(history) == :fork(:crying, leaf(:cuddle, [0]), leaf(:play, [1, 2]))
}

test "a newer example replaces older ones from the same situation" {
  history = [example(:crying, :feed), example(:crying, :feed), example(:crying, :cuddle)]
  expect learn(history) == leaf(:cuddle, [2])
}

test "a sock that has seen everything done well ignores the cat" {
  habits =
    learn(all_situations.map(situation => Example { situation, care: need_in(situation).care }))
  for situation in all_situations {
    expect habits.habit_for(situation).care == need_in(situation).care
    expect not habits.reasons_for(situation).any(reason => reason.question == :cat)
  }
}

test "a habit cites exactly the examples that fit its reasons and haven't been replaced" (
  history: List<Example>,
  situation: Situation,
) {
  if history.is_empty() { return }
  var latest = Map<Situation, Int>()
  for at, seen in history { latest[seen.situation] = at }

  habits = learn(history)
  reasons = habits.reasons_for(situation)
  fitting = latest.values().filter(at => fits(history[at].situation, reasons))
  expect fits(situation, reasons)
  expect habits.habit_for(situation).sources == fitting.sorted()
}

// A plain learner, which shares no code with the real one. Its purity is an exact fraction.
fn model_tree(history: [Example], group: [Int]) -> Habits {
  if Set.of(group.map(at => history[at].care)).size == 1 {
    return leaf(history[group[0]].care, group)
  }

  var best = Question.cat, best_top = 0, best_bottom = 1
  for question in [
    Question.cat,
    :stormy,
    :dark,
    :rumbling,
    :crying,
    :yawning,
    :fidgeting,
    :humming,
  ] {
    (yes, no) = (side(history, group, question, true), side(history, group, question, false))
    top = agreeing_pairs(history, yes) * no.size + agreeing_pairs(history, no) * yes.size
    bottom = yes.size * no.size
    if top * best_bottom > best_top * bottom {
      best = question
      best_top = top
      best_bottom = bottom
    }
  }

  :fork(
    best,
    model_tree(history, side(history, group, best, true)),
    model_tree(history, side(history, group, best, false)),
  )
}

fn side(history: [Example], group: [Int], question: Question, is_yes: Bool) -> List<Int> {
  group.filter(at => history[at].situation.answers(question) == is_yes)
}

fn agreeing_pairs(history: [Example], group: [Int]) -> Int {
  group.sum(one => group.count(other => history[one].care == history[other].care))
}

test "a tree asks the question that sorts its examples best, and the earlier of two that tie" (
  first: Example,
  rest: List<Example>,
) {
  history = [first] + rest
  var latest = Map<Situation, Int>()
  for at, seen in history { latest[seen.situation] = at }

  expect learn(history) == model_tree(history, latest.values().sorted())
}

test "so does the tree of a sock that has been in every situation" (cares: [Care; 64]) {
  history = List.filled_by(64, at => Example { situation: all_situations[at], care: cares[at] })
  expect learn(history) == model_tree(history, List.filled_by(64, at => Int(at)))
}
