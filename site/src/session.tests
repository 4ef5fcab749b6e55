import json
import ./rules/situation { Example }
import ./test_helpers/name_damage { with_a_name_damaged }
import ./test_helpers/pretend_players { kind_move, moves_until, teaching_move }
import ./test_helpers/stored_saves { game_text }

fn loaded(text: Str) -> Held {
  var opened = Held {}
  opened.load(Text(text))
  opened
}

test "every name in a save has to be there, and be one that's written" (scene: Example) {
  moves = moves_until(2, :asking, kind_move) + [:call_sitter, :pretend(scene), :go_on, :sleep]
  text = game_text(moves)
  expect loaded(text).game == replay(moves) and not loaded(json.pretty(text)).is_damaged
  for damaged in with_a_name_damaged(text) { expect loaded(damaged).is_damaged }
}

// A move that counts always changes the phase.
fn could_be_played(moves: [Move]) -> Bool {
  var game = replay([])
  for move in moves {
    before = game.phase
    game.play(move)
    if game.phase == before { return false }
  }

  true
}

test "a save is damaged just when one of its moves couldn't have been made" (
  at: u8,
  is_dropped: Bool,
  added: Move?,
  already_seen: u8,
) {
  // This goes past the win, which takes a move of its own.
  played = moves_until(6, :watching, teaching_move)
  var moves = copy played
  if is_dropped { _ = moves.remove(at % played.size) }
  if added is some(move) { moves.insert(at % played.size, move) }

  seen = played[..already_seen % played.size]
  var tab = loaded(game_text(seen))
  tab.load(game_text(moves))
  expect tab.is_damaged != could_be_played(moves)
  expect tab.save.moves == if tab.is_damaged { seen } else { moves[..] }
  expect tab.game == replay(tab.save.moves)
}

const long_save: Str = embed "saving/golden/long_save.json"

test "the first release's long save isn't damaged" { expect not loaded(long_save).is_damaged }
