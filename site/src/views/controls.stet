// Chooses the screen under the stage, which says what's happening and what the player can do.
import ../rescuing
import ../session
import ./bedtime { Bedtime }
import ./caring { Caring }
import ./milestones { Adoption, Celebration }
import ./rescue { RescueControls }

pub view Controls(is_paused: Bool) {
  <div id="controls" class="controls" tabindex="-1">
    if rescuing.current is some(attempt) {
      <RescueControls attempt={attempt}/>
    } else {
      match session.current.phase {
        :asking | :watching | :pretending => <Caring is_paused={is_paused}/>
        :adopting => <Adoption/>
        :bedtime => <Bedtime/>
        :celebrating => <Celebration/>
      }
    }
  </div>
}
