// The player's own game, and its save.
import json { Json }
import storage
import ./rescuing
import ./rules/game { Game, Move, catch_up, replay }
import ./showing

// Only the player's moves are saved. Every memory and habit is worked out again from those.
data Save { moves: List<Move> = [] }
Save is Json

// `seen` has the moves of the game that the player was looking at. Another tab may have gone on
// from there, or started over, without this one having heard yet.
fn Save.add(edit self, move: Move, seen: [Move]) -> Bool {
  claim result == (old @moves == seen)
  claim @moves == if result { old @moves + [move] } else { old @moves }

  if @moves != seen { return false }
  @moves.push(move)
  true
}

// Only `:unsent` outlasts a crash. The first release saved in `:local`, so a game from there stands
// in until something has been saved here.
live first_release = storage.slot("your-pets-pet", Save {}, on.outside_change: load())
live saved = storage.slot("game", @first_release.value, area: :unsent, on.outside_change: load())

// The slot can't tell us this, since it also holds a game that there was no room to save.
var has_newer_save = saved_text() is not none

// Whether the game that's on show stands in for a save that can't be read.
pub live is_save_damaged =
  @saved.is_unreadable or (@first_release.is_unreadable and not @has_newer_save)

var moves: List<Move> = @saved.value.moves
pub var current: Game = replay(@saved.value.moves)

// Whether the latest move was made on this page, and not before a reload or in another tab.
pub var is_player_here = false

// Whether the latest move was made by waiting too long.
pub var was_too_slow = false

pub fn play(move: Move, is_too_slow: Bool = false) {
  if rescuing.is_open or not @current.allows(move) { return }
  if not record(move) {
    // This tab was behind, so the move may be meant for a moment that's over, and mustn't teach
    // anything about this one.
    load()
    return
  }

  showing.skip_ahead()
  @is_player_here = true
  @was_too_slow = is_too_slow
  @current.play(move)
  @moves.push(move)
  if move is :care(_) | :pretend(_) { showing.play_out() }
}

fn record(move: Move) -> Bool {
  (seen, was_told) = (copy @moves, @is_save_damaged)
  read_saves_again()
  if @is_save_damaged and not was_told { return false }

  is_added = @saved.change(it => it.add(move, seen))
  @has_newer_save = saved_text() is not none
  is_added
}

// A tab that was frozen may not have heard that a save was damaged.
fn read_saves_again() {
  @first_release.read_again()
  @saved.read_again()
}

fn saved_text() -> Text? { Storage.get(:unsent, "game") }

pub fn let_moment_pass() { play(:care(:nothing), is_too_slow: true) }

pub fn start_over() {
  @saved.set(Save {})

  // A slot doesn't write a value that it already has, so it leaves damaged text in place if an
  // empty game was standing in for that. This does what the slot does for any other save.
  if saved_text() is some(text) and json.try_decode<Save>(text) is none {
    _ = Storage.set(:unsent, "game.unread", text)
    _ = Storage.set(:unsent, "game", json.encode(Save {}))
  }

  restore([])
}

fn load() { restore(@saved.value.moves) }

fn restore(moves: [Move]) {
  if not rescuing.is_open { showing.skip_ahead() }
  @is_player_here = false
  @was_too_slow = false
  @has_newer_save = saved_text() is not none
  catch_up(edit @current, @moves, moves)
  @moves = moves
}
