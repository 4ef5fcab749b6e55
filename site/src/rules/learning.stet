// Grows a decision tree from a history of examples. The history is the only input, so identical
// histories give identical habits.
import ./habits { Answer, Habit, Habits, are_true_of }
import ./situation { Care, Example, Question, Situation }

// A habit is taught if it cites at least one example, and every one that it cites shows its care.
pub spec fn is_taught_by(habit: Habit, history: [Example]) -> Bool {
  habit.sources.size > 0 and every source in habit.sources {
    0 <= source < history.size and history[source].care == habit.care
  }
}

// A habit cites just the examples that fit its reasons and haven't been replaced, once each.
pub spec fn cites_what_fits(habit: Habit, reasons: [Answer], history: [Example]) -> Bool {
  is_rising(habit.sources) and every at: Int {
    habit.sources.has(at)
      == (is_last_word(history, at) and are_true_of(reasons, history[at].situation))
  }
}

spec fn is_rising(positions: [Int]) -> Bool {
  every later in 0..positions.size {
    every earlier in 0..later { positions[earlier] < positions[later] }
  }
}

spec fn is_last_word(history: [Example], at: Int) -> Bool {
  0 <= at < history.size
    and every later in at + 1..history.size { history[later].situation != history[at].situation }
}

pub fn learn(history: [Example]) -> Habits {
  require history.size > 0

  // A sock never makes a habit up, even for a situation that it has never been in.
  claim every situation: Situation { is_taught_by(result.habit_for(situation), history) }

  claim every situation: Situation {
    cites_what_fits(result.habit_for(situation), result.reasons_for(situation), history)
  }

  // In a situation that it has been in, it does what was last done for it there.
  claim every at in 0..history.size {
    if is_last_word(history, at) {
      result.habit_for(history[at].situation).care == history[at].care
    }
  }

  claim never panics except ["deep recursion"]
  claim terminates

  group = last_words(history)
  proof few_examples_count(history, group)
  grow(history, group)
}

// There are 64 situations, so however long a history is, at most 64 of its examples count.
spec fn number_of(situation: Situation) -> Int {
  Situation { signal, is_rumbling, is_dark, is_stormy, has_cat } = situation
  16 * Int(signal) + 8 * Int(is_rumbling) + 4 * Int(is_dark) + 2 * Int(is_stormy) + Int(has_cat)
}

proof fn few_examples_count(history: [Example], group: [Int]) {
  require is_rising(group) and every at in group { is_last_word(history, at) }
  claim group.size <= 64

  pigeonhole_in_range(
    group,
    at => if history.get(at) is some(seen) { number_of(seen.situation) } else { 0 },
    0,
    64,
  )
}

fn is_small_part_of(history: [Example], group: [Int]) -> Bool {
  group.size <= 64 and group.all(at => 0 <= at < history.size)
}

// A newer example replaces an older one from exactly the same situation, so a sock can always be
// taught out of a mistake. These are the positions of the examples that still count.
pub fn last_words(history: [Example]) -> List<Int> {
  claim every at: Int { result.has(at) == is_last_word(history, at) }
  claim is_rising(result)

  var kept = List<Int>()
  for at, example in history {
    invariant every earlier: Int {
      kept.has(earlier) == (earlier < at and is_last_word(history, earlier))
    }

    if not history[at + 1..].any(later => later.situation == example.situation) { kept.push(at) }
  }

  kept
}

// Splits a group of examples by one question after another, until those in each part agree.
fn grow(history: [Example], group: [Int]) -> Habits {
  require is_small_part_of(history, group)
  proved require group.size > 0 and is_rising(group)
  proved require every at in group { is_last_word(history, at) }
  claim every situation: Situation { is_taught_by(result.habit_for(situation), history) }
  claim every at in group {
    result.habit_for(history[at].situation).care == history[at].care
  }

  claim every situation: Situation { is_rising(result.habit_for(situation).sources) }
  claim every situation: Situation {
    every at: Int {
      result.habit_for(situation).sources.has(at)
        == (group.has(at) and result.go_together(situation, history[at].situation))
    }
  }

  claim never panics except ["deep recursion"]
  claim terminates
  decreases group.size

  care = history[group[0]].care
  if group.all(at => history[at].care == care) { return :leaf(Habit { care, sources: group }) }

  best = best_split(history, group)
  prove best is not none
  split = best else panic("some question tells any two situations apart")
  :fork(split.question, grow(history, split.yes), grow(history, split.no))
}

data Split { question: Question, impurity: Int, yes: List<Int>, no: List<Int> }

// Each side is smaller than the group, and has just the examples that lead to it, still in order.
spec fn divides(split: Split, history: [Example], group: [Int]) -> Bool {
  if split.yes.size >= group.size or split.no.size >= group.size { return false }
  if is_rising(group) and not (is_rising(split.yes) and is_rising(split.no)) { return false }
  every at: Int {
    split.yes.has(at) == (group.has(at) and history[at].situation.answers(split.question))
      and split.no.has(at) == (group.has(at) and not history[at].situation.answers(split.question))
  }
}

// This is none if the whole group gives the same answer.
fn split_by(question: Question, history: [Example], group: [Int]) -> Split? {
  require is_small_part_of(history, group)
  claim if result is some(split) { divides(split, history, group) }
  claim if result is none {
    every at in group {
      history[at].situation.answers(question) == history[group[0]].situation.answers(question)
    }
  }

  claim never panics

  yes = group.filter(at => history[at].situation.answers(question))
  no = group.filter(at => not history[at].situation.answers(question))
  if yes.is_empty() or no.is_empty() { return none }
  Split { question, impurity: impurity(history, yes, no), yes, no }
}

fn best_split(history: [Example], group: [Int]) -> Split? {
  require is_small_part_of(history, group)
  claim never panics
  claim if result is some(split) { divides(split, history, group) }
  claim if result is none {
    every at in group { history[at].situation == history[group[0]].situation }
  }

  Question.all
    .filter_map(question => split_by(question, history, group))
    .min_by(split => split.impurity)
}

// Gini impurity, weighted by size. It's worked out in whole numbers and divided just once, so that
// equally good questions tie exactly, on any machine.
fn impurity(history: [Example], yes: [Int], no: [Int]) -> Int {
  weighted = disagreements(history, yes) * no.size + disagreements(history, no) * yes.size
  weighted * 1_000_000_000 / (yes.size * no.size)
}

fn disagreements(history: [Example], group: [Int]) -> Int {
  require is_small_part_of(history, group)
  claim 0 <= result <= 5 * 64 * 64
  claim never panics

  Care.all.sum(care => {
    agreeing = group.count(at => history[at].care == care)
    agreeing * (group.size - agreeing)
  })
}
