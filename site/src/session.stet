// The player's own game.
import ./playout
import ./rescuing
import ./rules/game { Game, Move }
import ./saving/game_save { GameSave }
import ./saving/tab_copy { tab_copy }

live save = tab_copy(:game, GameSave(), on.outside_change: follow_save())

pub live current: Game = @save.held.value.game
pub live is_save_damaged = @save.held.is_damaged

// Whether the latest move was made on this page, and not before a reload or in another tab.
pub var is_player_here = false

// Whether the latest move was made by waiting too long.
pub var was_too_slow = false

pub fn play(move: Move, is_too_slow: Bool = false) {
  if rescuing.is_open or not @current.allows(move) { return }
  if not record(move) { return }
  playout.skip_ahead()
  @is_player_here = true
  @was_too_slow = is_too_slow
  if move is :care(_) | :pretend(_) { playout.start(@current.family.size()) }
}

// If this tab was behind, it's only brought up to date. The move may be meant for a moment that's
// over, and mustn't teach anything about this one.
fn record(move: Move) -> Bool {
  seen = @save.held.value.moves
  @save.record(latest => latest.add(move, seen))
}

pub fn let_moment_pass() { play(:care(:nothing), is_too_slow: true) }

pub fn start_over() {
  if @save.erase() { forget_latest_move() }
}

// Damage leaves the game as it was, so that goes on as it was too.
fn follow_save() {
  if not @is_save_damaged { forget_latest_move() }
}

fn forget_latest_move() {
  // A rescue's scene goes on playing out, whatever becomes of the game behind it.
  if not rescuing.is_open { playout.skip_ahead() }
  @is_player_here = false
  @was_too_slow = false
}
