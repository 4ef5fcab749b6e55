// The family that's on show, which is a rescue's or else the player's own. The views that draw both
// read this, and needn't know which it is.
import ./playout
import ./rescuing
import ./rules/attempt { Attempt }
import ./rules/family { Family, Memory }
import ./rules/game { Game, Phase }
import ./session

pub type Mode = own_game | rescue

data Show { mode: Mode, family: Family, phase: Phase, can_set_scene: Bool, is_scene_on_stage: Bool }

fn show_game(game: Game) -> Show {
  Show {
    mode: :own_game,
    family: game.family,
    phase: game.phase,
    can_set_scene: game.phase == :bedtime and game.pretends_left > 0,
    is_scene_on_stage: game.phase == :pretending,
  }
}

// A rescue is one long bedtime. It's celebrated once its last scene has played out, and that scene
// stays on the stage.
fn show_rescue(attempt: Attempt) -> Show {
  is_over = attempt.is_done and not playout.is_running
  is_acted = is_over or rescuing.is_watching
  Show {
    mode: :rescue,
    family: attempt.family,
    phase: if is_over { :celebrating } else if is_acted { :pretending } else { :bedtime },
    can_set_scene: not is_acted,
    is_scene_on_stage: is_acted,
  }
}

live show: Show = match rescuing.current {
  some(attempt) => show_rescue(attempt)
  none => show_game(session.current)
}

live family: Family = @show.family
pub live mode: Mode = @show.mode
pub live phase: Phase = @show.phase
pub live can_set_scene = @show.can_set_scene
pub live is_scene_on_stage = @show.is_scene_on_stage

// Each sock's memories, without one that the stage hasn't got to yet.
pub live memories: List<List<Memory>> = without_last_turns(@family, playout.turns_hidden)

// The care that's on the stage, eldest first.
pub live round: List<Memory> = if @phase == :watching or @is_scene_on_stage {
  @memories[..@memories.size - playout.turns_hidden].map(own => own[own.size - 1])
} else {
  []
}

fn without_last_turns(family: Family, count: Int) -> List<List<Memory>> {
  claim result.size == family.memories.size
  claim every generation, own in family.memories {
    result[generation]
      == if generation < result.size - count { own } else { own[..max(own.size - 1, 0)] }
  }

  var shown = copy family.memories
  for generation in shown.size - count..shown.size { _ = shown[generation].pop() }
  shown
}
