// The family that's on show, which is a rescue's or else the player's own, and how much of its
// latest round has been shown so far.
import ./rescuing
import ./rules/family { Family, Memory }
import ./rules/game { Phase }
import ./session

const beat = 1.1s

live family: Family = rescuing.current?.family else session.current.family

// A rescue is one long bedtime, and is celebrated once its last scene has played out.
pub live phase: Phase = match rescuing.current {
  none => session.current.phase
  some(attempt) if attempt.is_done and not @is_playing_out => :celebrating
  some(_) => if rescuing.is_watching { :pretending } else { :bedtime }
}

pub live is_rescued = rescuing.is_open and @phase == :celebrating

// A round is settled all at once, and then shown one sock at a time.
var turns_hidden = 0

// Each sock's memories, without one that the stage hasn't got to yet.
pub live memories: List<List<Memory>> = without_last_turns(@family, @turns_hidden)

// The care that's on the stage, eldest first. A rescue's last scene stays there.
pub live round: List<Memory> = if @phase is :watching | :pretending or @is_rescued {
  @memories[..@memories.size - @turns_hidden].map(own => own[own.size - 1])
} else {
  []
}

pub live is_playing_out = @turns_hidden > 0

fn without_last_turns(family: Family, count: Int) -> List<List<Memory>> {
  claim result.size == family.memories.size
  claim every generation, own in family.memories {
    result[generation]
      == if generation < result.size - count { own } else { own[..max(own.size - 1, 0)] }
  }

  var shown = copy family.memories
  for generation in shown.size - count..shown.size { _ = shown[generation].pop() }
  shown
}

pub fn skip_ahead() {
  play_out.stop()
  @turns_hidden = 0
}

pub action play_out() {
  restart if running

  @turns_hidden = @family.size() - 1
  while @turns_hidden > 0 {
    await sleep(beat)
    @turns_hidden -= 1
  }
}
