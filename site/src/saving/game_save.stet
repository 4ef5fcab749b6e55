// What's saved of the player's own game.
import json { Json }
import ../rules/game { Game, Move, catch_up }
import ./shelves
import ./tab_copy { Contents }

// Only the player's moves are saved. Every memory and habit is worked out again from those.
data Save { moves: List<Move> = [] }
Save is Json { is_saved = true }

// The moves, and the game that comes of them.
pub type GameSave { pub readonly moves: List<Move>, pub readonly game: Game }

pub fn GameSave.new() -> GameSave { GameSave { moves: [], game: Game() } }

// `seen` has the moves of the game that the player was looking at. Another tab may have gone on
// from there, or started over, without this one having heard yet.
pub fn GameSave.add(edit self, move: Move, seen: [Move]) -> Bool {
  claim result == (old @moves == seen)
  claim @moves == if result { old @moves + [move] } else { old @moves }

  if @moves != seen { return false }
  @moves.push(move)
  @game.play(move)
  true
}

pub GameSave is Contents {
  fn encode(self) -> Text { json.encode(Save { moves: @moves }) }

  // The game that the tab already has stands in for a damaged one.
  fn load(edit self, text: Text?) -> Bool {
    found = if text is some(written) { shelves.decode<Save>(written) } else { some(Save {}) }
    save = found else return false
    if not catch_up(edit @game, @moves, save.moves) { return false }
    @moves = save.moves
    true
  }
}
