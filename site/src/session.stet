// The player's own game, and its save.
import json { Json }
import storage
import ./rescuing
import ./rules/game { Game, Move, catch_up, replay }
import ./saves { Shelf }
import ./showing

// Only the player's moves are saved. Every memory and habit is worked out again from those.
data Save { moves: List<Move> = [] }
Save is Json { is_saved = true }

// `seen` has the moves of the game that the player was looking at. Another tab may have gone on
// from there, or started over, without this one having heard yet.
fn Save.add(edit self, move: Move, seen: [Move]) -> Bool {
  claim result == (old @moves == seen)
  claim @moves == if result { old @moves + [move] } else { old @moves }

  if @moves != seen { return false }
  @moves.push(move)
  true
}

// This tab's copy of the save, with any moves that there was no room for, and the game that comes
// of it. If the save is damaged, these stand in for it.
data Held { save: Save = Save {}, game: Game = replay([]), is_damaged: Bool = false }

// With no text, it's a new game. A damaged one leaves the game as it was.
fn Held.load(edit self, text: Text?) {
  found = if text is some(written) { saves.decode<Save>(written) } else { some(Save {}) }
  if found is some(save) and catch_up(edit @game, @save.moves, save.moves) {
    @save = save
    @is_damaged = false
  } else {
    @is_damaged = true
  }
}

// The first release saved in `:local`, so a game from there stands in until there's a newer save.
const first_release_key = "your-pets-pet"

fn first_release_text() -> Text? { Storage.get(:local, first_release_key) }

fn saved_text() -> Text? { saves.read_text(:game) else first_release_text() }

fn open_game(text: Text?) -> Held {
  var opened = Held {}
  opened.load(text)
  if not opened.is_damaged { return opened }
  opened.load(first_release_text())
  Held { ..opened, is_damaged: true }
}

// What was saved when this tab last read or wrote it.
var known_text: Text? = saved_text()
var held: Held = open_game(@known_text)

live other_tabs = storage.watch(Shelf.game.key, on.outside_change: load())
live first_release_tabs = storage.watch(first_release_key, on.outside_change: load())

pub live current: Game = @held.game
pub live is_save_damaged = @held.is_damaged

// Whether the latest move was made on this page, and not before a reload or in another tab.
pub var is_player_here = false

// Whether the latest move was made by waiting too long.
pub var was_too_slow = false

pub fn play(move: Move, is_too_slow: Bool = false) {
  if saves.is_opening or rescuing.is_open or not @current.allows(move) { return }
  if not record(move) { return }
  showing.skip_ahead()
  @is_player_here = true
  @was_too_slow = is_too_slow
  @held.game.play(move)
  if move is :care(_) | :pretend(_) { showing.play_out() }
}

// If this tab was behind, it's only brought up to date. The move may be meant for a moment that's
// over, and mustn't teach anything about this one.
fn record(move: Move) -> Bool {
  (seen, was_told) = (copy @held.save.moves, @is_save_damaged)
  load()
  if (@is_save_damaged and not was_told) or not @held.save.add(move, seen) { return false }
  write()
  true
}

pub fn let_moment_pass() { play(:care(:nothing), is_too_slow: true) }

pub fn start_over() {
  if saves.is_opening { return }
  load()
  @held = Held { is_damaged: @is_save_damaged }
  write()
  clear_stage()
}

fn write() {
  text = json.encode(@held.save)
  if not saves.write_text(:game, text, @is_save_damaged) { return }
  @known_text = text
  @held.is_damaged = false
}

// Takes up whatever has been saved elsewhere, in place of any moves that this tab failed to save.
// A tab that was frozen may not have heard of that.
fn load() {
  text = saved_text()
  if text == @known_text { return }
  @held.load(text)
  @known_text = text
  if not @is_save_damaged { clear_stage() }
}

fn clear_stage() {
  if not rescuing.is_open { showing.skip_ahead() }
  @is_player_here = false
  @was_too_slow = false
}
