// Pretend players, for other tests to use.
import ./game { Game, Move, Phase, replay }
import ./needs { need_in }

// Always gives the pet what it needs, but never plays make-believe.
pub fn kind_move(game: Game) -> Move {
  match game.phase {
    :asking => :care(need_in(game.situations()[0]).care)
    :bedtime => :sleep
    else => :go_on
  }
}

pub fn moves_until(day: Int, phase: Phase, choose: fn(Game) -> Move) -> List<Move> {
  var game = replay([]), moves = List<Move>()
  while game.day != day or game.phase != phase {
    if game.day > day { panic("that day went by without that phase") }
    move = choose(game)
    game.play(move)
    moves.push(move)
  }

  moves
}
