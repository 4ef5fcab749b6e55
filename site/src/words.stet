// How the page puts the rules into words.
import ./cast { caregiver_of, name_of }
import ./rules/family { Choice, Memory, Occasion }
import ./rules/habits { Answer }
import ./rules/needs { is_met, need_in }
import ./rules/situation { Care, Question, Situation }

pub const hour_names: List<Text> = ["Sunrise", "Morning", "Noon", "Teatime", "Evening", "Night"]

pub table care_title(care: Care) -> Str {
  :feed    => "Feed"
  :cuddle  => "Cuddle"
  :play    => "Play"
  :tuck_in => "Tuck in"
  :nothing => "Do nothing"
}

table wish(care: Care) -> Str {
  :feed    => "food"
  :cuddle  => "a cuddle"
  :play    => "to play"
  :tuck_in => "tucking in"
  :nothing => "to be left alone"
}

// As in "Argyle fed Bobbin". The generation is that of the sock who was cared for.
pub fn deed_text(generation: Int, memory: Memory) -> Text {
  giver: Text = if memory.giver == :sitter { "The sitter" } else { caregiver_of(generation) }
  sock = name_of(generation)
  match memory.example.care {
    :feed => "{giver} fed {sock}"
    :cuddle => "{giver} cuddled {sock}"
    :play => "{giver} played with {sock}"
    :tuck_in => "{giver} tucked {sock} in"
    :nothing => "{giver} did nothing for {sock}"
  }
}

pub fn outcome_text(generation: Int, memory: Memory) -> Text {
  need = need_in(memory.example.situation)
  deed = "{deed_text(generation, memory)}, who was {need.name}"
  if is_met(memory.example) { "{deed}." } else { "{deed} and wanted {wish(need.care)}." }
}

// As in "Bobbin is crying, with a rumbling tummy."
pub fn mood_text(situation: Situation) -> Text {
  tummy = if situation.is_rumbling { ", with a rumbling tummy" } else { "" }
  "{situation.signal.name}{tummy}"
}

pub fn room_text(situation: Situation) -> Text {
  light = if situation.is_dark { "dark" } else { "light" }
  weather = if situation.is_stormy { "stormy" } else { "calm" }
  cat = if situation.has_cat { "here" } else { "away" }
  "It's {light} and {weather}, and the cat is {cat}."
}

pub table clue(question: Question, is_yes: Bool) -> Str {
  :cat       | true  => "Cat"
  :cat       | false => "No cat"
  :stormy    | true  => "Storm"
  :stormy    | false => "No storm"
  :dark      | true  => "Dark"
  :dark      | false => "Not dark"
  :rumbling  | true  => "Rumbling"
  :rumbling  | false => "No rumbling"
  :crying    | true  => "Crying"
  :crying    | false => "Not crying"
  :yawning   | true  => "Yawning"
  :yawning   | false => "Not yawning"
  :fidgeting | true  => "Fidgeting"
  :fidgeting | false => "Not fidgeting"
  :humming   | true  => "Humming"
  :humming   | false => "Not humming"
}

// The last thing that a sock noticed before it chose, or else the last thing that it ruled out.
pub fn main_reason(choice: Choice) -> Text {
  noticed = choice.reasons.last_where(answer => answer.is_yes)
  reason = noticed else (choice.reasons.last() else return "As ever:")
  "{clue(reason.question, reason.is_yes)}?"
}

// As in "No cat, storm: cuddle".
pub fn habit_text(reasons: [Answer], care: Care) -> Text {
  clues = reasons.map(reason => Text(clue(reason.question, reason.is_yes)))
  condition = if clues.is_empty() { "Whatever happens" } else { list_text(clues) }
  "{condition}: {care_title(care).lower_ascii()}"
}

// As in "Crying, rumbling, cat".
pub fn situation_text(situation: Situation) -> Text {
  noticed = Question.all.reversed().filter(question => situation.answers(question))
  list_text(noticed.map(question => Text(clue(question, true))))
}

pub fn occasion_text(occasion: Occasion) -> Text {
  hour = occasion.hour else return "Day {occasion.day}, make-believe"
  "Day {occasion.day}, {hour_names[hour].lower_ascii()}"
}

fn list_text(clues: [Text]) -> Text {
  clues[0] + clues[1..].map(later => ", {later.lower_ascii()}").join("")
}
