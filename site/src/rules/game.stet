// The course of a game. A game is nothing more than the moves that the player has made.
import json { Json }
import ./days { day_of, hours_in_day }
import ./family { Family, Giver, Memory, Occasion, forgets_nothing, full_family, is_round }
import ./needs { is_right, need_in }
import ./scores { is_up_to, needs_met, was_let_down }
import ./situation { Care, Example, Situation }

pub const pretends_a_night = 3

pub type Phase = asking | watching | celebrating | bedtime | pretending | adopting

pub type Move = care(Care) | pretend(Example) | go_on | sleep | call_sitter
pub Move is Json

pub type Game {
  pub readonly family: Family = Family(),
  pub readonly phase: Phase = :asking,
  pub readonly day: Int = 1,
  pub readonly hour: Int = 0,
  pub readonly pretends_left: Int = pretends_a_night,
  pub readonly won_on: Int? = none,
}
  claim 0 <= @hour < hours_in_day and 0 <= @pretends_left <= pretends_a_night
  // The youngest sock adopts each morning, until there are four.
  claim @day >= 1 and @family.memories.size == min(@day, 4)
  claim if @day == 1 { @phase is :asking | :watching }
  claim if @phase is :celebrating | :bedtime | :pretending { @hour == 5 }
  // No hour of the day is skipped or played twice.
  claim every own in @family.memories { is_up_to(own, @day, hours_played(@phase, @hour)) }
  claim every method { forgets_nothing(old @family.memories, @family.memories) }

spec fn hours_played(phase: Phase, hour: Int) -> Int {
  if phase is :adopting | :asking { hour } else { hour + 1 }
}

// Each sock gains just one memory for each hour in `from..to`, in the situation that it had then.
// Argyle's is of the sitter giving the right care, and each caregiver goes by all that it had
// received by that hour.
spec fn is_sitting(
  before: [List<Memory>],
  after: [List<Memory>],
  day: Int,
  from: Int,
  to: Int,
) -> Bool {
  after.size == before.size and every generation, own in after {
    own.size == before[generation].size + to - from
      and every at in before[generation].size..own.size {
        hour = from + at - before[generation].size
        own[at].occasion.day == day
          and own[at].occasion.hour == hour
          and own[at].example.situation == day_of(day, generation)[hour]
          and if generation == 0 {
            own[at].giver == :sitter and is_right(own[at].example)
          } else {
            own[at].choice()?.examples_seen == before[generation - 1].size + hour - from + 1
          }
      }
  }
}

// On this day, the three tiny caregivers met six needs each.
spec fn met_every_need(memories: [List<Memory>], day: Int) -> Bool {
  memories.size == 4 and every generation in 1..4 { needs_met(memories[generation], day) == 6 }
}

pub fn Game.new() -> Game { Game {} }

// The plain meaning of a list of moves. The page never calls this, and loads a save by `catch_up`,
// which the tests compare with it. So neither should be written in terms of the other.
pub fn replay(moves: [Move]) -> Game {
  // Every saved move is played, once and in order.
  claim Game.play.calls.size == moves.size
  claim before Game.play(_, played) { moves.get(Game.play.calls.size) == played }

  var game = Game {}
  for move in moves { game.play(move) }
  game
}

// Turns the game that came of `seen` into the one that comes of `moves`. Returns false if one of
// them couldn't have been made at that point.
pub fn catch_up(edit game: Game, seen: [Move], moves: [Move]) -> Bool {
  // Each new move is played once, in order, and the game's past isn't played again.
  spec known = if moves.starts_with(seen) { seen.size } else { 0 }
  claim if result { Game.play.calls.size == moves.size - known } else { identical(game, old game) }
  claim before Game.play(_, played) { moves.get(known + Game.play.calls.size) == played }

  // No saved move is passed over as one that came at the wrong time.
  claim before Game.play(so_far, played) { so_far.allows(played) }

  goes_on = moves.starts_with(seen)
  var next = if goes_on { copy game } else { Game {} }
  for move in moves[if goes_on { seen.size } else { 0 }..] {
    if not next.allows(move) { return false }
    next.play(move)
  }

  game = next
  true
}

pub fn Game.allows(self, move: Move) -> Bool {
  claim result == is_timely(move, @day, @phase, @pretends_left)

  match move {
    :care(_) => @phase == :asking
    :call_sitter => @phase == :asking and @day > 1
    :pretend(_) => @phase == :bedtime and @pretends_left > 0
    :sleep => @phase == :bedtime
    :go_on => @phase != :asking and @phase != :bedtime
  }
}

spec fn is_timely(move: Move, day: Int, phase: Phase, pretends_left: Int) -> Bool {
  match phase {
    :asking => move is :care(_) or (move == :call_sitter and day >= 2)
    :bedtime => move == :sleep or (move is :pretend(_) and pretends_left > 0)
    :watching | :celebrating | :pretending | :adopting => move == :go_on
  }
}

pub fn Game.play(edit self, move: Move) {
  spec counts = is_timely(move, old @day, old @phase, old @pretends_left)

  // A move that comes twice, or at the wrong time, changes nothing.
  claim if not counts { identical(self, old self) } else { @phase != old @phase }

  // Whatever the player does for the pet becomes its newest example, and that includes nothing.
  // Each sock remembers it with the situation that it was shown in, which stays on show.
  claim if counts and move is :care(care) {
    is_round(
      old @family.memories,
      @family.memories,
      Occasion { day: @day, hour: @hour },
      old @situations(),
      care,
    )
      and @hour == old @hour
      and @phase == :watching
  }

  // A scene is remembered by every sock just as it was staged, and as make-believe.
  claim if counts and move is :pretend(scene) {
    is_round(
      old @family.memories,
      @family.memories,
      Occasion { day: @day, hour: none },
      List.filled(@family.size(), scene.situation),
      scene.care,
    )
      and every own in @family.memories { own.last()?.example == scene }
      and @phase == :pretending
  }

  // The sitter plays each moment that's left of today, and stops before the first scene.
  spec is_sat = counts and move == :call_sitter
  claim if is_sat {
    is_sitting(old @family.memories, @family.memories, @day, old @hour, 6)
      and @phase is :bedtime | :celebrating
  }

  // The sitter is never given the player's care, nor the player the sitter's.
  claim every at, memory in @family.memories[0] {
    if at < old @family.memories[0].size {
      memory.giver == old @family.memories[0][at].giver
    } else {
      memory.giver == if is_sat { Giver.sitter } else { :player }
    }
  }

  // Going on and sleeping add no memories, and a sock that's adopted has none.
  claim if move is :go_on | :sleep {
    @family.memories == old @family.memories or @family.memories == old @family.memories + [[]]
  }

  // The first day ends with its last hour, and the others with sleep.
  spec ends_day = move == :sleep or (move == :go_on and old @day == 1 and old @hour == 5)
  claim @day == old @day + Int(counts and ends_day)

  // Each night has three scenes, and nothing but acting one out uses it up.
  claim @pretends_left
    == if counts and ends_day {
      3
    } else {
      old @pretends_left - Int(counts and move is :pretend(_))
    }

  // The game is won just when a day ends on which three tiny caregivers met six needs each.
  spec is_judged = (is_sat or (move == :go_on and old @phase == :watching and old @hour == 5))
    and old @day >= 4
    and old @won_on is none
  claim if is_judged and met_every_need(@family.memories, @day) {
    @won_on == @day
  } else {
    @won_on == old @won_on
  }

  claim if counts {
    (@phase == :celebrating) == (is_judged and met_every_need(@family.memories, @day))
  }

  // Nobody wins on a day when a tiny caregiver got something wrong, or is denied a faultless one.
  claim if is_judged {
    (@won_on is none) == any generation in 1..4 { was_let_down(@family.memories[generation], @day) }
  }

  // No game gets stuck on a panic, short of running out of numbers for its days.
  claim never panics except ["deep recursion", day_after]

  if not @allows(move) { return }
  match move {
    :care(care) => @give(care, :player)
    :pretend(example) => @pretend(example)
    :go_on => @go_on()
    :sleep => @start_next_day()
    :call_sitter => @call_sitter()
  }

  proof full_marks_mean_no_letdown(self)
}

proof fn full_marks_mean_no_letdown(game: Game) {
  claim every own in game.family.memories {
    if game.phase is :celebrating | :bedtime {
      (needs_met(own, game.day) == 6) != was_let_down(own, game.day)
    }
  }
}

// What each sock is up to at this hour, eldest first.
pub fn Game.situations(self) -> List<Situation> {
  claim result.size == @family.memories.size
  claim every generation, situation in result { situation == day_of(@day, generation)[@hour] }

  List.filled_by(@family.size(), generation => day_of(@day, generation)[@hour])
}

// There are two sitters. The one that the player calls gives the right care, and the one that
// raises a rescue's family has a bad habit. The socks remember both as "the sitter".
pub fn Game.give_as_sitter(edit self, care: Care) {
  proved require @phase == :asking
  claim is_round(
    old @family.memories,
    @family.memories,
    Occasion { day: @day, hour: @hour },
    old @situations(),
    care,
  )
  claim @family.memories[0].last()?.giver == :sitter

  @give(care, :sitter)
}

fn Game.give(edit self, care: Care, giver: Giver) {
  proved require @phase == :asking and giver is :player | :sitter

  situations = @situations()
  @family.tend(Occasion { day: @day, hour: @hour }, situations, care, giver)
  @phase = :watching
}

// The sitter takes this moment and the rest of today's, and stops at the win or at bedtime.
fn Game.call_sitter(edit self) {
  proved require @phase == :asking and @day >= 2
  claim @day == old @day and @pretends_left == old @pretends_left
  claim is_sitting(old @family.memories, @family.memories, @day, old @hour, 6)
  claim if old @won_on is none and met_every_need(@family.memories, @day) {
    @phase == :celebrating and @won_on == @day
  } else {
    @phase == :bedtime and @won_on == old @won_on
  }

  while @phase == :asking {
    invariant @day == old @day and @pretends_left == old @pretends_left and old @hour <= @hour
    invariant @phase is :asking | :celebrating | :bedtime
    invariant forgets_nothing(old @family.memories, @family.memories)
    invariant is_sitting(
      old @family.memories,
      @family.memories,
      @day,
      old @hour,
      hours_played(@phase, @hour),
    )
    invariant (@phase == :celebrating)
      == (@phase != :asking and old @won_on is none and met_every_need(@family.memories, @day))
    invariant @won_on == if @phase == :celebrating { some(@day) } else { old @won_on }

    @give_as_sitter(need_in(@situations()[0]).care)
    @go_on()
  }
}

fn Game.pretend(edit self, example: Example) {
  proved require @phase == :bedtime and @pretends_left > 0
  claim every own in @family.memories { own.last()?.example == example }

  @family.act_out(@day, example)
  @pretends_left -= 1
  @phase = :pretending
}

fn Game.go_on(edit self) {
  proved require @phase != :asking

  match @phase {
    :watching if @hour + 1 < hours_in_day => {
      @hour += 1
      @phase = :asking
    }
    :watching => @end_day()
    :adopting => @phase = :asking
    else => @phase = :bedtime
  }
}

fn Game.end_day(edit self) {
  proved require @phase == :watching and @hour == 5

  if @family.size() == 1 {
    // Until it adopts, the pet is a simple one and has no make-believe.
    @start_next_day()
  } else if @won_on is none and @is_perfect_day() {
    @won_on = @day
    @phase = :celebrating
  } else {
    @phase = :bedtime
  }
}

fn Game.is_perfect_day(self) -> Bool {
  claim result
    == (@day >= 4
      and every generation in 1..4 { needs_met(@family.memories[generation], @day) == 6 })

  if @family.size() < full_family { return false }
  for generation in 1..full_family {
    if needs_met(@family.memories[generation], @day) != hours_in_day { return false }
  }

  true
}

fn Game.start_next_day(edit self) {
  @day = day_after(@day)
  @hour = 0
  @pretends_left = pretends_a_night
  @phase = :asking
  if @family.size() < full_family {
    @family.adopt()
    @phase = :adopting
  }
}

fn day_after(day: Int) -> Int { day + 1 }
