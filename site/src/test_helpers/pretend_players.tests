// Ways of playing, which give a test the moves for any point in a game.
import ../rules/family { Family, Memory }
import ../rules/game { Game, Move, Phase }
import ../rules/needs { need_in }
import ../rules/report { muddles }
import ../rules/situation { Care, Example }

// Always gives the pet what it needs, but never plays make-believe.
pub fn kind_move(game: Game) -> Move {
  match game.phase {
    :asking => :care(need_in(game.situations()[0]).care)
    :bedtime => :sleep
    else => :go_on
  }
}

// Is kind, and also acts out the day's muddles at bedtime.
pub fn teaching_move(game: Game) -> Move {
  if game.phase != :bedtime or game.pretends_left == 0 { return kind_move(game) }
  situation = muddles(game).first() else return :sleep
  :pretend(Example { situation, care: need_in(situation).care })
}

// Calls the sitter whenever that's allowed, and is otherwise kind.
pub fn absent_move(game: Game) -> Move {
  if game.allows(:call_sitter) { :call_sitter } else { kind_move(game) }
}

// The player does nothing at the first two moments of day 2, and leaves the rest to the sitter.
pub fn half_day_out() -> List<Move> {
  moves_until(2, :asking, kind_move)
    + [:care(:nothing), :go_on, :care(:nothing), :go_on, :call_sitter]
}

// Presses the care buttons in turn, whatever the pet needs, and so grows a very wide tree.
pub fn careless_move(game: Game) -> Move {
  if game.phase != :asking { return kind_move(game) }
  :care(Care.all[(game.day + game.hour) % 5])
}

pub fn moves_until(day: Int, phase: Phase, choose: fn(Game) -> Move) -> List<Move> {
  var game = Game(), moves = List<Move>()
  while game.day != day or game.phase != phase {
    if game.day > day { panic("that day went by without that phase") }
    move = choose(game)
    game.play(move)
    moves.push(move)
  }

  moves
}

// The family's memories as they would be if the player had given the sitter's care.
pub fn as_if_by_hand(family: Family) -> List<List<Memory>> {
  family.memories.map(own => own.map(memory => {
    if memory.giver == :sitter { Memory { ..memory, giver: :player } } else { copy memory }
  }))
}
