// The scene that the player is setting up at bedtime, or in a rescue.
import ./rescuing
import ./rules/report { muddles }
import ./rules/situation { Care, Example, Situation }
import ./session
import ./showing

const plain_scene = Situation { signal: :crying }

var own_scene: Situation? = none
var rescue_scene = plain_scene

pub live can_set_scene =
  showing.phase == :bedtime and (rescuing.is_open or session.current.pretends_left > 0)

pub live suggestions = muddles(session.current)

pub live scene: Situation = if rescuing.is_open {
  @rescue_scene
} else {
  @own_scene else (@suggestions.first() else plain_scene)
}

pub fn set_scene(scene: Situation) {
  if rescuing.is_open { @rescue_scene = scene } else { @own_scene = scene }
}

pub fn act_out(care: Care) {
  example = Example { situation: @scene, care }
  if rescuing.is_open { rescuing.act_out(example) } else { session.play(:pretend(example)) }
}

// Each new scene starts from the first suggestion.
task clear_stage {
  restart on session.current.day, session.current.pretends_left, session.current.phase

  @own_scene = none
}

// A rescue suggests nothing.
pub fn clear_rescue_stage() { @rescue_scene = plain_scene }
