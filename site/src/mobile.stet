// Lays a decision tree out as a mobile, like one that hangs over a cot.
import ./rules/habits { Answer, Habit, Habits, are_true_of }
import ./rules/situation { Question, Situation }

// Each habit has a column to itself. A question hangs over at least two, so it can be twice as
// wide.
pub const column_width = 54
pub const row_height = 56

pub type Shape = question(Question) | habit(Habit)

// `path` has the answers that lead here, and `hook_x` is the middle of the question above.
pub data Ornament { shape: Shape, path: List<Answer>, x: Int, y: Int, hook_x: Int }

// Every ornament comes after those that hang from it, so the topmost one is last.
pub data Mobile { ornaments: List<Ornament> = [], width: Int = 0, height: Int = 0 }

pub fn lay_out(habits: Habits) -> Mobile {
  claim every ornament in result.ornaments {
    is_faithful(ornament.shape, ornament.path, habits, [])
  }

  // No habit is left out.
  claim every situation: Situation {
    any ornament in result.ornaments { is_habit_for(ornament.shape, ornament.path, situation) }
  }

  var mobile = Mobile {}
  _ = mobile.hang(habits, [])
  mobile
}

// Wherever the answers on the way to a habit are true, it's the one that the sock uses, and they
// are its reasons. `above` is the way to this subtree.
spec fn is_faithful(shape: Shape, path: [Answer], habits: Habits, above: [Answer]) -> Bool {
  :habit(habit) = shape else return true
  every situation: Situation {
    if are_true_of(path, situation) {
      are_true_of(above, situation)
        and habit == habits.habit_for(situation)
        and path == above + habits.way_down(situation)
    }
  }
}

spec fn is_habit_for(shape: Shape, path: [Answer], situation: Situation) -> Bool {
  shape is :habit(_) and are_true_of(path, situation)
}

// Adds a subtree to the right of what's already there, and returns the position of its top.
fn Mobile.hang(edit self, habits: Habits, path: [Answer]) -> Int {
  claim @ornaments.size > old @ornaments.size
  claim every at, before in old @ornaments {
    @ornaments[at].shape == before.shape and @ornaments[at].path == before.path
  }

  claim every at in old @ornaments.size..@ornaments.size {
    is_faithful(@ornaments[at].shape, @ornaments[at].path, habits, path)
  }

  claim every situation: Situation {
    if are_true_of(path, situation) {
      any at in old @ornaments.size..@ornaments.size {
        is_habit_for(@ornaments[at].shape, @ornaments[at].path, situation)
      }
    }
  }

  match habits {
    :leaf(habit) => {
      @width += column_width
      @add(:habit(habit), path, @width - column_width / 2)
    }
    :fork(question, yes, no) => {
      left = @hang(yes, path + [Answer { question, is_yes: true }])
      right = @hang(no, path + [Answer { question, is_yes: false }])
      middle = (@ornaments[left].x + @ornaments[right].x) / 2
      @ornaments[left].hook_x = middle
      @ornaments[right].hook_x = middle
      @add(:question(question), path, middle)
    }
  }
}

fn Mobile.add(edit self, shape: Shape, path: [Answer], x: Int) -> Int {
  y = path.size * row_height
  @height = max(@height, y)
  @ornaments.push(Ornament { shape, path, x, y, hook_x: x })
  @ornaments.size - 1
}
