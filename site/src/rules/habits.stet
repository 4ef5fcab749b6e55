// A sock's habits are a decision tree.
import ./situation { Care, Question, Situation }

// `sources` are the examples that taught this habit, as positions in the sock's own history.
pub data Habit { care: Care, sources: List<Int> }

pub type Habits = leaf(Habit) | fork(question: Question, yes: Habits, no: Habits)

pub data Answer { question: Question, is_yes: Bool }

pub spec fn are_true_of(answers: [Answer], situation: Situation) -> Bool {
  every answer in answers { situation.answers(answer.question) == answer.is_yes }
}

pub fn fits(situation: Situation, answers: [Answer]) -> Bool {
  claim result == are_true_of(answers, situation)

  answers.all(answer => situation.answers(answer.question) == answer.is_yes)
}

pub fn Habits.habit_for(self, situation: Situation) -> Habit {
  match self {
    :leaf(habit) => habit
    :fork(question, yes, no) => {
      if situation.answers(question) { yes.habit_for(situation) } else { no.habit_for(situation) }
    }
  }
}

// Whether two situations take the same way down the tree.
pub spec fn Habits.go_together(self, one: Situation, other: Situation) -> Bool {
  :fork(question, yes, no) = self else return true
  one.answers(question) == other.answers(question)
    and if one.answers(question) { yes.go_together(one, other) } else { no.go_together(one, other) }
}

pub spec fn Habits.way_down(self, situation: Situation) -> [Answer] {
  :fork(question, yes, no) = self else return []
  if situation.answers(question) {
    [Answer { question, is_yes: true }] + yes.way_down(situation)
  } else {
    [Answer { question, is_yes: false }] + no.way_down(situation)
  }
}

// The questions that a sock asks itself on the way to its habit, from the top of the tree down.
pub fn Habits.reasons_for(self, situation: Situation) -> List<Answer> {
  claim result == @way_down(situation) and are_true_of(result, situation)
  claim every other: Situation { are_true_of(result, other) == @go_together(situation, other) }

  // No reason is left out, so the sock does the same wherever these are all true.
  claim every other: Situation {
    if are_true_of(result, other) { @habit_for(other) == @habit_for(situation) }
  }

  :fork(question, yes, no) = self else return []
  is_yes = situation.answers(question)
  var reasons = if is_yes { yes.reasons_for(situation) } else { no.reasons_for(situation) }
  reasons.insert(0, Answer { question, is_yes })
  reasons
}
