// A save is replayed, so a change to the days or to the learner would rewrite a player's family.
// The files in golden/ are a save of the first release, and what its socks remembered there. If
// these tests fail, people's saved games have changed, so don't just write those files again.
import codec
import sha256 { sha256 }
import test_tabs { css, open_blank_tab, role }
import ../cast { name_of }
import ../mobile { lay_out }
import ../rules/family { Memory, habits_from }
import ../rules/game { Game, replay }
import ../rules/situation { Care, Question }
import ../test_helpers/stored_saves { moves_in }
import ../words { clue }
import ./game_save { GameSave }

// Sixty days with mistakes, neglect, make-believe and a win. It stops partway through a day.
const long_save: Str = embed "golden/long_save.json"

// A line for each day, which has each sock's care, and a digest of those memories in full.
const remembered: Str = embed "golden/long_save_memories.txt"

table letter(care: Care) -> Str {
  :feed    => "f"
  :cuddle  => "c"
  :play    => "p"
  :tuck_in => "t"
  :nothing => "n"
}

fn in_full(memory: Memory) -> Text {
  (occasion, example) = (memory.occasion, memory.example)
  noticed = Question.all.filter(it => example.situation.answers(it)).map(it => Text(it.name))
  event = "{occasion.day} {occasion.hour else -1} {noticed.join(",")} {example.care.name}"
  choice = memory.choice() else return event
  reasons = choice.reasons.map(it => "{it.question.name}={it.is_yes}").join(",")
  sources = choice.habit.sources.map(at => "{at}").join(",")
  "{event} {choice.habit.care.name} {reasons} {sources} {choice.examples_seen}"
}

fn summary(game: Game, day: Int) -> Text {
  var line = day.zero_pad(2)
  for own in game.family.memories {
    of_day = own.filter(memory => memory.occasion.day == day)
    if of_day.is_empty() { continue }
    cares = of_day.map(memory => Text(letter(memory.example.care))).join("")
    digest = sha256(of_day.map(in_full).join("\n"))
    line.add(" | {cares.pad_end(9)} {codec.hex(digest[..4])}")
  }

  line
}

test "every sock in a long save remembers just what it did when that was saved" {
  game = replay(moves_in(long_save))
  expect (game.day, game.hour) == (60, 2) and game.phase == :watching
  expect game.won_on == 9
  lines = remembered.lines()
  for day in 1..=60 { expect summary(game, day) == lines[day - 1] }
}

test "the first release's long save isn't damaged" {
  var save = GameSave()
  expect save.load(Text(long_save)) and save.moves == moves_in(long_save)
}

// The tests above run as native code, and the page runs as JavaScript.
test "the page grows the same family from a long save, and adds to that save" with test_tabs {
  set_time_limit(120s)
  tab = open_blank_tab()
  tab.store(:local, "your-pets-pet", long_save)
  tab.visit("/")
  expect tab.texts(css(".clock")) == ["Day 60 · Noon"]
  expect tab.texts(css(".goal")) == ["They first got through a whole day on day 9."]

  for generation, own in replay(moves_in(long_save)).family.memories {
    tab.click(role(:tab, name_of(generation)))
    expect tab.texts(css(".readiness button")) == ["{386 - 6 * generation} memories"]
    habits = habits_from(own) else panic("every sock has been cared for")
    expect tab.texts(css(".question, .count"))
      == lay_out(habits).ornaments.map(it => match it.shape {
        :question(question) => "{clue(question, true)}?"
        :habit(habit) => "×{habit.sources.size}"
      })
  }

  tab.click("Next")
  expect tab.stored(:unsent, "game") == long_save.replace("\n", "").replace(`]}`, `,"go_on"]}`)
}
