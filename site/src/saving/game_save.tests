import ../rules/game { replay }
import ../rules/situation { Example }
import ../test_helpers/name_damage { with_a_name_damaged }
import ../test_helpers/pretend_players { kind_move, moves_until, teaching_move }
import ../test_helpers/stored_saves { game_text }

// This is none if the text is damaged.
fn loaded(text: Str) -> GameSave? {
  var save = GameSave()
  if save.load(Text(text)) { save } else { none }
}

test "every name in a save has to be there, and be one that's written" (scene: Example) {
  moves = moves_until(2, :asking, kind_move) + [:call_sitter, :pretend(scene), :go_on, :sleep]
  text = game_text(moves)
  expect loaded(text)?.game == replay(moves) and loaded(json.pretty(text)) is not none
  for damaged in with_a_name_damaged(text) { expect loaded(damaged) is none }
}

// A move that counts always changes the phase.
fn could_be_played(moves: [Move]) -> Bool {
  var game = Game()
  for move in moves {
    before = game.phase
    game.play(move)
    if game.phase == before { return false }
  }

  true
}

test "a save is damaged just when one of its moves couldn't have been made" (
  at: u8,
  is_dropped: Bool,
  added: Move?,
  already_seen: u8,
) {
  // This goes past the win, which takes a move of its own.
  played = moves_until(6, :watching, teaching_move)
  var moves = copy played
  if is_dropped { _ = moves.remove(at % played.size) }
  if added is some(move) { moves.insert(at % played.size, move) }

  seen = played[..already_seen % played.size]
  var save = try loaded(game_text(seen))
  is_readable = save.load(game_text(moves))
  expect is_readable == could_be_played(moves)
  expect save.moves == if is_readable { moves[..] } else { seen }
  expect save.game == replay(save.moves)
}
