import ../test_helpers/pretend_players {
  absent_move, as_if_by_hand, kind_move, moves_until, teaching_move,
}
import ./habits { Answer }
import ./needs { is_met }

fn kind_game(day: Int, phase: Phase) -> Game { replay(moves_until(day, phase, kind_move)) }

test "the youngest adopts each morning, until there are four socks" {
  expect [1, 2, 3, 4, 5].map(day => kind_game(day, :asking).family.size()) == [1, 2, 3, 4, 4]
}

test "even perfect care on the first day teaches that the cat means food" {
  memory = kind_game(2, :watching).family.memories[1][0]
  choice = memory.choice() else panic("a sock gave this care")
  expect memory.example.care == :feed and not is_met(memory.example)
  expect choice.reasons == [Answer { question: :cat, is_yes: true }]
}

test "a second press of a care button teaches nothing more" {
  expect replay([:care(:feed), :care(:play)]) == replay([:care(:feed)])
}

test "make-believe reaches every generation, through the sock above it" (example: Example) {
  var game = kind_game(4, :bedtime)
  game.play(:pretend(example))
  for generation, memories in game.family.memories {
    expect memories.last()?.example == example
    expect (memories.last()?.choice() is none) == (generation == 0)
  }
}

test "a night has three games of make-believe, which don't count toward the day" {
  var game = kind_game(2, :bedtime)
  lesson = Example { situation: Situation { signal: :crying }, care: :cuddle }
  for _ in 0..5 {
    game.play(:pretend(lesson))
    game.play(:go_on)
  }

  expect game.family.memories[1].size == 6 + 3
  expect needs_met(game.family.memories[1], 2) == 3
  game.play(:sleep)
  expect game.pretends_left == 3
}

test "kindness alone wins in the end, and the game can go on afterward" {
  expect kind_game(17, :asking).won_on is none
  expect kind_game(17, :celebrating).won_on == 17
  expect kind_game(22, :asking).won_on == 17
}

test "a player who only feeds raises a family that only feeds, and doesn't win" {
  game = replay(moves_until(8, :asking, it => if it.phase == :asking {
    :care(:feed)
  } else {
    kind_move(it)
  }))

  expect game.won_on is none
  expect game.family.memories[3].all(memory => memory.example.care == :feed)
}

fn day_won_by_teaching(take game: Game) -> Int? {
  while game.won_on is none and game.day <= 40 { game.play(teaching_move(game)) }
  game.won_on
}

// Gives this care at the first hours of a game, whatever the pet needs.
fn careless_game(cares: [Care]) -> Game {
  var game = Game {}
  for care in cares {
    while game.phase != :asking { game.play(kind_move(game)) }
    game.play(:care(care))
  }

  game
}

test "acting out each day's muddles wins on the fifth day" {
  expect day_won_by_teaching(Game {}) == 5
}

test "a family can recover from four days of nothing but one kind of care" {
  days = Care.all.filter_map(care => day_won_by_teaching(careless_game(List.filled(24, care))))
  expect days == [10, 9, 12, 12, 13]
}

test "a family can recover from any start" (cares: [Care; 24]) {
  expect day_won_by_teaching(careless_game(cares)) is not none
}

// The moves that give these cares in turn, however many days that takes.
fn rounds(cares: [Care]) -> List<Move> {
  var game = Game(), moves = List<Move>()
  for care in cares {
    game.play(:care(care))
    moves.push(:care(care))
    while game.phase != :asking {
      moves.push(kind_move(game))
      game.play(kind_move(game))
    }
  }

  moves
}

test "catching up gives the same game as a replay" (
  shared: List<Care>,
  ours: Care?,
  theirs: List<Care>,
) {
  var seen = rounds(shared)
  if ours is some(care) { seen.push(:care(care)) }
  var game = replay(seen)
  expect catch_up(edit game, seen, rounds(shared + theirs))
  expect game == replay(rounds(shared + theirs))
}

// The slow way to the end of a day, with two presses for each moment.
fn finished_by_hand(take game: Game) -> Game {
  while game.phase is :asking | :watching { game.play(kind_move(game)) }
  game
}

fn expect_sitter_to_match_hand(game: Game) {
  by_hand = finished_by_hand(game)
  var sat = copy game
  sat.play(:call_sitter)
  expect as_if_by_hand(sat.family) == by_hand.family.memories and sat.won_on == by_hand.won_on
  expect (sat.day, sat.hour, sat.pretends_left) == (game.day, 5, 3) and sat.phase == by_hand.phase
  for generation, own in game.family.memories {
    expect sat.family.memories[generation].starts_with(own)
  }
}

test "after any start, the sitter ends the day just as the right care would" (cares: [Care; 30]) {
  var game = careless_game(cares[..6])
  for care in cares[6..] {
    while game.phase != :asking { game.play(kind_move(game)) }
    expect_sitter_to_match_hand(game)
    game.play(:care(care))
  }
}

test "the sitter wins a winning day from any of its moments" {
  var game = replay(moves_until(5, :asking, teaching_move))
  for _ in 0..each(0..6) * 2 { game.play(kind_move(game)) }
  expect_sitter_to_match_hand(game)
  game.play(:call_sitter)
  expect game.won_on == 5 and game.phase == :celebrating
}

test "the sitter alone wins on day 17, and only once" {
  game = replay(moves_until(19, :bedtime, absent_move))
  expect game.won_on == 17 and as_if_by_hand(game.family) == kind_game(19, :bedtime).family.memories
}

test "the sitter only comes from day 2, while Argyle is waiting" {
  var game = Game {}
  for move in moves_until(6, :watching, teaching_move) {
    var called = copy game
    called.play(:call_sitter)
    expect (called != game) == (game.day >= 2 and game.phase == :asking)
    game.play(move)
  }
}
