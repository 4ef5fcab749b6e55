// The scene that the player is setting up at bedtime.
import ./rules/report { muddles }
import ./rules/situation { Care, Example, Situation }
import ./session

var own_scene: Situation? = none

pub live suggestions = muddles(session.current)

pub live scene: Situation =
  @own_scene else (@suggestions.first() else Situation { signal: :crying })

pub fn set_scene(scene: Situation) { @own_scene = scene }

pub fn act_out(care: Care) { session.play(:pretend(Example { situation: @scene, care })) }

// Each new scene starts from the first suggestion.
task clear_stage {
  restart on session.current.phase

  @own_scene = none
}
