// A sock's habits are a decision tree.
import ./situation { Care, Question, Situation }

// `sources` are the examples that taught this habit, as positions in the sock's own history.
pub data Habit { care: Care, sources: List<Int> }

pub type Habits = leaf(Habit) | fork(question: Question, yes: Habits, no: Habits)

pub data Answer { question: Question, is_yes: Bool }

pub fn fits(situation: Situation, answers: [Answer]) -> Bool {
  answers.all(answer => situation.answers(answer.question) == answer.is_yes)
}

pub fn Habits.habit_for(self, situation: Situation) -> Habit {
  match self {
    :leaf(habit) => habit
    :fork(question, yes, no) => {
      if situation.answers(question) { yes.habit_for(situation) } else { no.habit_for(situation) }
    }
  }
}

// The questions that a sock asks itself on the way to its habit, from the top of the tree down.
pub fn Habits.reasons_for(self, situation: Situation) -> List<Answer> {
  :fork(question, yes, no) = self else return []
  is_yes = situation.answers(question)
  var reasons = if is_yes { yes.reasons_for(situation) } else { no.reasons_for(situation) }
  reasons.insert(0, Answer { question, is_yes })
  reasons
}
