// Takes an example's situation from a dialog to the stage.
import ../inquiry
import ../make_believe
import ../rules/situation { Situation }
import ../showing

// `which` tells a screen reader this button from the others in its dialog.
pub view StageIt(situation: Situation, which: Str) {
  if showing.can_set_scene {
    <button class="small" aria-label="Stage it: {which}" on.click={put_on_stage(situation)}>
      "Stage it"
    </button>
  }
}

action put_on_stage(situation: Situation) {
  restart if running

  inquiry.close()
  inquiry.close_diary()
  make_believe.set_scene(situation)

  // A dialog hands the focus back to the trees, and on a phone the scene may be out of sight there.
  await next_draw()
  Window.focus("controls")
}
