// What a sock can notice, and what can be done about it.
import json { Json }

pub type Signal = crying | yawning | fidgeting | humming

// Doing nothing is a kind of care like any other, so it's remembered and copied like any other.
pub type Care = feed | cuddle | play | tuck_in | nothing

pub data Situation {
  signal: Signal,
  is_rumbling: Bool = false,
  is_dark: Bool = false,
  is_stormy: Bool = false,
  has_cat: Bool = false,
}

// One thing that was done for a sock, and what was going on at the time.
pub data Example { situation: Situation, care: Care }

pub Signal is Json
pub Care is Json
pub Situation is Json
pub Example is Json

// When two questions explain its examples equally well, a sock asks the earlier one. The cat comes
// first, which is what makes socks superstitious.
pub type Question = cat | stormy | dark | rumbling | crying | yawning | fidgeting | humming

pub fn Situation.answers(self, question: Question) -> Bool {
  match question {
    :cat => @has_cat
    :stormy => @is_stormy
    :dark => @is_dark
    :rumbling => @is_rumbling
    :crying => @signal == :crying
    :yawning => @signal == :yawning
    :fidgeting => @signal == :fidgeting
    :humming => @signal == :humming
  }
}

pub const all_situations: List<Situation> = list_situations()

fn list_situations() -> List<Situation> {
  Signal.all.flat_map(signal => List.filled_by(16, bits => Situation {
    signal,
    is_rumbling: (bits & 1) != 0,
    is_dark: (bits & 2) != 0,
    is_stormy: (bits & 4) != 0,
    has_cat: (bits & 8) != 0,
  }))
}

pub proof fn every_situation_is_listed() {
  claim every situation: Situation { all_situations.has(situation) }
}

test "every situation is listed once" (situation: Situation) {
  expect all_situations.count(other => other == situation) == 1
}
