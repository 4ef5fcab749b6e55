// A moment of the player's own game, and the round that comes of it or of a scene.
import icons { Icon }
import ../session
import ../showing
import ../words { mood_text, room_text }
import ./control_parts { CareButtons, Outcomes, Prompt, Verdict }
import ./patience { Patience }

pub view Caring(is_paused: Bool) {
  if showing.round.first() is some(yours) {
    <Verdict memory={yours} was_too_slow={session.was_too_slow} on.go_on={session.play(:go_on)}/>
  } else {
    situation = session.current.situations()[0]
    <Prompt
      title="Argyle is {mood_text(situation)}."
      detail="{room_text(situation)} What do you do?"
    />
  }
  <CareButtons chosen={showing.round.first()?.example.care} on.choose={session.play(:care(value))}/>
  <Outcomes round={showing.round}/>
  if session.current.allows(:call_sitter) { <CallSitter/> }
  if session.current.phase == :asking { <Patience is_paused={is_paused}/> }
}

// This is below the cares and Next is above them, so a double click on Next can't give a day away.
view CallSitter() {
  <div class="row">
    <button on.click={session.play(:call_sitter)}>
      <Icon name={icons.phone}/>"Call the sitter"
    </button>
  </div>
}
