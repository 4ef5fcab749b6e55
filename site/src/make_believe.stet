// The scene that the player is setting up at bedtime, or in a rescue.
import ./rescuing
import ./rules/report { muddles }
import ./rules/situation { Care, Example, Situation }
import ./session
import ./showing { Mode }

const plain_scene = Situation { signal: :crying }

// What the player has set so far. The game's draft waits for them while they're in a rescue.
var drafts = Map<Mode, Situation>()

// A rescue suggests nothing.
pub live suggestions: List<Situation> = match showing.mode {
  :own_game => muddles(session.current)
  :rescue => []
}

pub live scene: Situation = @drafts.get(showing.mode) else (@suggestions.first() else plain_scene)

pub fn set_scene(scene: Situation) { @drafts[showing.mode] = scene }

pub fn act_out(care: Care) {
  example = Example { situation: @scene, care }
  match showing.mode {
    :own_game => session.play(:pretend(example))
    :rescue => rescuing.act_out(example)
  }
}

// A draft is dropped as soon as its family moves on, in this tab or another.
task drop_games_draft {
  restart on session.current.day, session.current.pretends_left, session.current.phase

  _ = @drafts.swap_remove(:own_game)
}

task drop_rescues_draft {
  restart on rescuing.times_changed

  _ = @drafts.swap_remove(:rescue)
}
