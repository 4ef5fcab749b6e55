// A save is replayed, so a change to the days or to the learner would rewrite a player's family.
// The files in golden/ are a save of the first release, and what its socks remembered there. If
// these tests fail, people's saved games have changed, so don't just write those files again.
import codec
import json
import random
import sha256 { sha256 }
import test_tabs { BrowserTab, TabStorageArea, css, open_blank_tab, open_tab, role, wait }
import ./cast { Character, name_of }
import ./mobile { lay_out }
import ./rules/family { Memory, habits_from }
import ./rules/game { Phase }
import ./rules/situation { Care, Example, Question, Situation }
import ./test_helpers/name_damage { with_a_name_damaged }
import ./test_helpers/page_steps { give, move_on, open_after, confirm_start_over }
import ./test_helpers/pretend_players { kind_move, moves_until, teaching_move }
import ./test_helpers/stored_saves {
  News, game_notice, game_text, moves_in, saved_moves, unsaved_notice,
}
import ./words { clue, room_text }

// Sixty days with mistakes, neglect, make-believe and a win. It stops partway through a day.
const long_save: Str = embed "golden/long_save.json"

// A line for each day, which has each sock's care, and a digest of those memories in full.
const remembered: Str = embed "golden/long_save_memories.txt"

table letter(care: Care) -> Str {
  :feed    => "f"
  :cuddle  => "c"
  :play    => "p"
  :tuck_in => "t"
  :nothing => "n"
}

fn in_full(memory: Memory) -> Text {
  (occasion, example) = (memory.occasion, memory.example)
  noticed = Question.all.filter(it => example.situation.answers(it)).map(it => Text(it.name))
  event = "{occasion.day} {occasion.hour else -1} {noticed.join(",")} {example.care.name}"
  choice = memory.choice else return event
  reasons = choice.reasons.map(it => "{it.question.name}={it.is_yes}").join(",")
  sources = choice.habit.sources.map(at => "{at}").join(",")
  "{event} {choice.habit.care.name} {reasons} {sources} {choice.examples_seen}"
}

fn summary(game: Game, day: Int) -> Text {
  var line = day.zero_pad(2)
  for own in game.family.memories {
    of_day = own.filter(memory => memory.occasion.day == day)
    if of_day.is_empty() { continue }
    cares = of_day.map(memory => Text(letter(memory.example.care))).join("")
    digest = sha256(of_day.map(in_full).join("\n"))
    line.add(" | {cares.pad_end(9)} {codec.hex(digest[..4])}")
  }

  line
}

test "every sock in a long save remembers just what it did when that was saved" {
  game = replay(moves_in(long_save))
  expect (game.day, game.hour) == (60, 2) and game.phase == :watching
  expect game.won_on == 9
  lines = remembered.lines()
  for day in 1..=60 { expect summary(game, day) == lines[day - 1] }
}

// The test above runs as native code, and the page runs as JavaScript.
test "the page grows the same family from a long save, and adds to that save" with test_tabs {
  set_time_limit(120s)
  tab = open_blank_tab()
  tab.store(:local, "your-pets-pet", long_save)
  tab.visit("/")
  expect tab.texts(css(".clock")) == ["Day 60 · Noon"]
  expect tab.texts(css(".goal")) == ["They first got through a whole day on day 9."]

  for generation, own in replay(moves_in(long_save)).family.memories {
    tab.click(role(:tab, name_of(generation)))
    expect tab.texts(css(".readiness button")) == ["{386 - 6 * generation} memories"]
    habits = habits_from(own) else panic("every sock has been cared for")
    expect tab.texts(css(".question, .count"))
      == lay_out(habits).ornaments.map(it => match it.shape {
        :question(question) => "{clue(question, true)}?"
        :habit(habit) => "×{habit.sources.size}"
      })
  }

  tab.click("Next")
  expect tab.stored(:unsent, "game") == long_save.replace("\n", "").replace(`]}`, `,"go_on"]}`)
}

// Each sock's situation, as the stage shows it.
fn on_stage(tab: BrowserTab) -> List<Text> {
  room = tab.attribute(css(".stage"), "aria-label") else ""
  Character.all.map(who => {
    face = tab.attribute(css(".stage [data-sock={who.name}]"), "data-face") else ""
    is_rumbling = tab.count(css(".stage [data-sock={who.name}] .rumble")) > 0
    "{face} {is_rumbling} {room}"
  })
}

fn as_staged(situation: Situation) -> Text {
  "{situation.signal.name} {situation.is_rumbling} The laundry room. {room_text(situation)}"
}

type Step = press(Care) | go_on | change_scene | pause | reload

fn random_step(edit rng: random.Rng) -> Step {
  match rng.below(10) {
    0..=2 => :press(Care.all[rng.below(Care.all.size)])
    3..=6 => :go_on
    7 => :change_scene
    8 => :pause
    else => :reload
  }
}

test "two tabs record each press once, with what was on show, however they take turns"
    with test_tabs {
  set_time_limit(120s)

  // It's the last hour of day 4, so that a few steps reach make-believe and the next morning.
  evening = moves_until(4, :bedtime, kind_move)
  tabs = [open_after(evening[..evening.size - 2]), open_tab("/")]
  var rng = random.new(each(1, 2, 3))
  for _ in 0..60 {
    tab = tabs[rng.below(2)]
    step = random_step(edit rng)
    before = replay(saved_moves(tab)).family.memories
    shown = on_stage(tab)
    can_care = tab.count(css(".cares button:not([disabled])")) > 0
    match step {
      :press(care) => tab.press("{Int(care) + 1}")
      :go_on => move_on(tab)
      :change_scene => if tab.is_visible(role(:checkbox, "Cat")) {
        tab.click(role(:checkbox, "Cat"))
      }
      :pause => wait(1.2s)
      :reload => tab.reload()
    }

    after = replay(saved_moves(tab)).family.memories
    if can_care and step is :press(care) {
      for generation, own in after { expect own[..own.size - 1] == before[generation] }
      expect after.map(own => as_staged(own[own.size - 1].example.situation)) == shown
      expect after[0].last()?.example.care == care
    } else {
      expect after == before
    }

    for either in tabs {
      expect either.texts(css(".readiness button")) == ["{after[0].size} memories"]
      expect either.texts(css(".clock")) == tab.texts(css(".clock"))
    }
  }

  expect replay(saved_moves(tabs[0])).day > 4
}

test "care from another tab in the last second is the only example of that moment" with test_tabs {
  (slow, quick) = (open_tab("/"), open_tab("/"))
  give(slow, ["Feed"])
  wait(19.5s)
  give(quick, ["Play"])
  wait(5s)
  expect saved_moves(slow) == [:care(:feed), :go_on, :care(:play), :go_on]
}

test "starting over in the middle of another tab's round leaves nothing of it" with test_tabs {
  (playing, washing) = (open_after(moves_until(4, :asking, kind_move)), open_tab("/"))
  playing.click("Feed")
  playing.click(role(:tab, "Tuft"))
  playing.click("6 memories")
  confirm_start_over(washing)
  wait(5s)
  expect playing.is_visible("Nothing has happened yet.")
  playing.click("Close")
  playing.click("Cuddle")
  expect saved_moves(washing) == [:care(:cuddle)] and washing.is_visible("1 memory")
}

test "a tab that's behind doesn't save its old game over a newer one" with test_tabs {
  tab = open_tab("/")
  give(tab, ["Feed"])
  newer = moves_until(4, :watching, kind_move)
  tab.store(:unsent, "game", game_text(newer), is_heard: false)
  if each(true, false) { tab.click("Play") } else { wait(21s) }
  expect saved_moves(tab) == newer
  expect tab.texts(css(".clock, .prompt h2")) == ["Day 4 · Sunrise", "Just right."]
}

test "wherever a tab was left, its next press only brings it up to date" with test_tabs {
  won = moves_until(6, :asking, teaching_move)
  (day, phase, press) = each(
    (2, Phase.adopting, "Start the day"),
    (2, Phase.asking, "Feed"),
    (2, Phase.asking, "Call the sitter"),
    (2, Phase.watching, "Next"),
    (2, Phase.bedtime, "Feed"),
    (2, Phase.bedtime, "Lights out"),
    (2, Phase.pretending, "Next"),
    (5, Phase.celebrating, "Keep playing"),
  )
  left = moves_until(day, phase, teaching_move)
  tab = open_after(left)

  // The other tab has played on, or started over, or got just as far with a different family.
  newer = each(won, List<Move>(), [Move.care(:nothing)] + left[1..])
  tab.store(:unsent, "game", game_text(newer), is_heard: false)
  tab.click(press)
  expect saved_moves(tab) == newer
  expect tab.screen() == open_tab("/").screen()
}

test "moves that there was no room for are saved once there is" with test_tabs {
  tab = open_tab("/")
  give(tab, ["Feed"])
  tab.set_storage_full(true)
  give(tab, ["Play"])
  expect tab.is_visible(unsaved_notice)
  tab.set_storage_full(false)
  tab.click("Cuddle")
  expect saved_moves(tab) == [:care(:feed), :go_on, :care(:play), :go_on, :care(:cuddle)]
}

// This takes a few seconds, and several minutes if each move has the whole game replayed.
test "a second tab keeps up with a long game" with test_tabs {
  set_time_limit(60s)
  played = moves_until(100, :bedtime, kind_move)
  tab = open_after(played[..played.size - 200])
  for count in played.size - 200..=played.size {
    tab.store(:unsent, "game", game_text(played[..count]))
  }

  expect tab.texts(css(".clock, .readiness button")) == ["Day 100 · Make-believe", "600 memories"]
}

// A test can't kill its browser, so this takes away what a crash can, which is all but `:unsent`.
test "a game outlasts a browser that's killed" with test_tabs {
  tab = open_tab("/")
  give(tab, ["Feed", "Play"])
  for key in tab.stored_keys(:local) { tab.store(:local, key, none, is_heard: false) }
  tab.reload()
  expect tab.texts(css(".clock")) == ["Day 1 · Noon"]
}

test "a game from the first release doesn't come back after starting over" with test_tabs {
  tab = open_blank_tab()
  tab.store(:local, "your-pets-pet", `{"moves":[{"care":"feed"},"go_on"]}`)
  tab.visit("/")
  other = open_tab("/")
  expect other.texts(css(".clock")) == ["Day 1 · Morning"]
  confirm_start_over(tab)
  tab.reload()
  for either in [tab, other] { expect either.texts(css(".clock")) == ["Day 1 · Sunrise"] }
}

test "a game goes on from where a tab of the first release has got to" with test_tabs {
  tab = open_tab("/")
  tab.store(:local, "your-pets-pet", `{"moves":[{"care":"feed"},"go_on"]}`)
  tab.click("Play")
  expect saved_moves(tab) == [:care(:feed), :go_on, :care(:play)]
}

test "no key makes a move by repeating, in any phase" with test_tabs {
  key = each("1", "2", "3", "4", "5", "enter")
  tab = open_tab("/")
  tab.key_down(key)
  for phase in Phase.all {
    played = moves_until(if phase == :celebrating { 5 } else { 2 }, phase, teaching_move)
    tab.store(:unsent, "game", game_text(played))
    tab.key_repeat(key)
    expect saved_moves(tab) == played
  }
}

const cut_off = `{"moves":[{"care":"fe`
const one_meal = `{"moves":[{"care":"feed"},"go_on"]}`

// `older` is the first release's save.
fn open_on(newer: Str?, older: Str? = none) -> BrowserTab {
  tab = open_tab("/")
  tab.store(:unsent, "game", newer, is_heard: false)
  tab.store(:local, "your-pets-pet", older, is_heard: false)
  tab.reload()
  tab
}

fn shows_notice(tab: BrowserTab) -> Bool { tab.texts(role(:alert)).has(game_notice) }

fn is_stored_anywhere(tab: BrowserTab, text: Str) -> Bool {
  [TabStorageArea.unsent, :local].any(area => {
    tab.stored_keys(area).any(key => tab.stored(area, key) == text)
  })
}

test "a damaged save has a notice until a move replaces it, and that keeps a copy" with test_tabs {
  tab = open_on(cut_off)
  expect tab.texts(css("[role=alert], .clock")) == [game_notice, "Day 1 · Sunrise"]
  wait(1m)
  tab.reload()
  expect shows_notice(tab) and tab.stored(:unsent, "game") == cut_off
  tab.click("Feed")
  expect not shows_notice(tab) and tab.is_visible("1 memory") and is_stored_anywhere(tab, cut_off)
  tab.reload()
  expect not shows_notice(tab)
}

test "starting over takes the notice from every tab, and canceling doesn't" with test_tabs {
  tabs = [open_on(`{"moves":[{"care":"feed"},"go_on","dance"]}`), open_tab("/")]
  for tab in tabs {
    expect shows_notice(tab) and tab.is_visible("Day 1 · Sunrise")
  }

  tabs[0].click("Start over")
  tabs[0].click("Cancel")
  for tab in tabs { expect shows_notice(tab) }
  confirm_start_over(tabs[0])
  for tab in tabs { expect not shows_notice(tab) }
}

test "a first release's game has the notice only if it stands in for a damaged one" with test_tabs {
  (newer, older) = each((cut_off, one_meal), (one_meal, cut_off))
  tab = open_on(newer, older: older)
  expect tab.is_visible("Day 1 · Morning") and shows_notice(tab) == (newer == cut_off)
}

test "a damaged first-release save has the notice until there's a newer save" with test_tabs {
  expect not shows_notice(open_tab("/"))
  tab = open_on(none, older: cut_off)
  expect shows_notice(tab) and tab.is_visible("Day 1 · Sunrise")
  tab.click("Feed")
  expect not shows_notice(tab)
  tab.reload()
  expect not shows_notice(tab)
}

// The text that the game should come from, if that can't be read.
fn damaged_text(tab: BrowserTab) -> Text? {
  text = tab.stored(:unsent, "game") else try tab.stored(:local, "your-pets-pet")
  if json.try_decode<Save>(text) is none { text } else { none }
}

type Past = untouched | first_release | washed | clock_running
type Deed = waiting | caring | washing

test "however a save is damaged, every tab says so until a player who was told replaces it"
    with test_tabs {
  set_time_limit(5m)
  (past, area, key) = each(
    (Past.untouched, TabStorageArea.unsent, "game"),
    (Past.untouched, TabStorageArea.local, "your-pets-pet"),
    (Past.first_release, TabStorageArea.unsent, "game"),
    (Past.first_release, TabStorageArea.local, "your-pets-pet"),
    (Past.washed, TabStorageArea.unsent, "game"),
    (Past.clock_running, TabStorageArea.unsent, "game"),
  )
  tab = open_tab("/")
  match past {
    :untouched => {}
    :first_release => tab.store(:local, "your-pets-pet", one_meal)
    :washed => tab.store(:unsent, "game", `{"moves":[]}`)
    :clock_running => give(tab, ["Feed"])
  }

  news = each(News.all)
  tab.store(area, key, cut_off, is_heard: news == :heard)
  if news == :on_loading { tab.reload() }
  other = open_tab("/")
  expect shows_notice(other) and shows_notice(tab) == (news != :missed)

  deed = each(Deed.all)
  match deed {
    :waiting => wait(1m)
    :caring => tab.click("Cuddle")
    :washing => confirm_start_over(tab)
  }

  if deed == :waiting or (deed == :caring and news == :missed) {
    expect damaged_text(tab) == cut_off and shows_notice(other)
    expect shows_notice(tab) or (deed == :waiting and news == :missed)
  } else {
    expect damaged_text(tab) is none and is_stored_anywhere(tab, cut_off)
    expect saved_moves(tab).last() == if deed == :caring { Move.care(:cuddle) } else { none }
    expect not shows_notice(tab) and tab.screen() == other.screen()
  }
}

test "the notice stays while there's no room to replace a damaged save" with test_tabs {
  tab = if each(true, false) { open_on(cut_off) } else { open_on(none, older: cut_off) }
  tab.set_storage_full(true)
  if each(true, false) { confirm_start_over(tab) } else { give(tab, ["Feed"]) }

  tab.set_storage_full(false)
  wait(1m)
  expect shows_notice(tab) and damaged_text(tab) == cut_off
  tab.click("Play")
  expect not shows_notice(tab) and damaged_text(tab) is none and is_stored_anywhere(tab, cut_off)
}

test "a save with a wrong name, a missing one or an impossible move is damaged" with test_tabs {
  text = each(
    `{"movez":[{"care":"feed"},"go_on"]}`,
    `{}`,
    `{"moves":[{"care":"feed"},{"care":"play"},"go_on"]}`,
  )
  tab = if each(true, false) { open_on(text) } else { open_on(none, older: text) }
  expect tab.texts(css("[role=alert], .clock")) == [game_notice, "Day 1 · Sunrise"]
  tab.click("Feed")
  expect not shows_notice(tab) and is_stored_anywhere(tab, text)
  expect saved_moves(tab) == [:care(:feed)]
}

test "a save that could be a real game's has no notice" with test_tabs {
  (text, shown) = each(
    (`{"moves":[]}`, "Day 1 · Sunrise"),
    (`{"moves":[{"care":"play"},"go_on"]}`, "Day 1 · Morning"),
  )
  expect open_on(text).texts(css("[role=alert], .clock")) == [shown]
}

test "under a save with an impossible move is the game that stood before it" with test_tabs {
  text = `{"moves":[{"care":"feed"},"go_on",{"care":"play"},"go_on","sleep"]}`
  tab = if each(true, false) { open_on(one_meal) } else { open_on(text, older: one_meal) }
  tab.store(:unsent, "game", text)
  expect tab.texts(css("[role=alert], .clock")) == [game_notice, "Day 1 · Morning"]
  tab.click("Cuddle")
  expect saved_moves(tab) == [:care(:feed), :go_on, :care(:cuddle)]
  expect tab.stored(:unsent, "game.unread") == text
}

fn loaded(text: Str) -> Held {
  var opened = Held {}
  opened.load(Text(text))
  opened
}

test "every name in a save has to be there, and be one that's written" (scene: Example) {
  moves = moves_until(2, :asking, kind_move) + [:call_sitter, :pretend(scene), :go_on, :sleep]
  text = game_text(moves)
  expect loaded(text).game == replay(moves) and not loaded(json.pretty(text)).is_damaged
  for damaged in with_a_name_damaged(text) { expect loaded(damaged).is_damaged }
}

// A move that counts always changes the phase.
fn could_be_played(moves: [Move]) -> Bool {
  var game = replay([])
  for move in moves {
    before = game.phase
    game.play(move)
    if game.phase == before { return false }
  }

  true
}

test "a save is damaged just when one of its moves couldn't have been made" (
  at: u8,
  is_dropped: Bool,
  added: Move?,
  already_seen: u8,
) {
  // This goes past the win, which takes a move of its own.
  played = moves_until(6, :watching, teaching_move)
  var moves = copy played
  if is_dropped { _ = moves.remove(at % played.size) }
  if added is some(move) { moves.insert(at % played.size, move) }

  seen = played[..already_seen % played.size]
  var tab = loaded(game_text(seen))
  tab.load(game_text(moves))
  expect tab.is_damaged != could_be_played(moves)
  expect tab.save.moves == if tab.is_damaged { seen } else { moves[..] }
  expect tab.game == replay(tab.save.moves)
}

test "the first release's long save isn't damaged" { expect not loaded(long_save).is_damaged }
