// What's under the stage: what's happening, and what the player can do about it.
import icons { Icon }
import ../art/props { PropIcon }
import ../cast { name_of }
import ../inquiry
import ../keys { key_for }
import ../playout
import ../rescuing
import ../rules/family { Memory }
import ../rules/needs { is_met }
import ../rules/situation { Care }
import ../session
import ../showing
import ../words { care_title, mood_text, outcome_text, room_text }
import ./bedtime { Bedtime }
import ./milestones { Adoption, Celebration }
import ./patience { Patience }
import ./rescue { RescueControls }

pub view Controls(is_paused: Bool) {
  <div id="controls" class="controls" tabindex="-1">
    if rescuing.current is some(attempt) {
      <RescueControls attempt={attempt}/>
    } else {
      match showing.phase {
        :asking | :watching | :pretending => <Caring/>
        :adopting => <Adoption/>
        :bedtime => <Bedtime/>
        :celebrating => <Celebration/>
      }
      if session.current.allows(:call_sitter) { <CallSitter/> }
    }
    if session.current.phase == :asking { <Patience is_paused={is_paused}/> }
  </div>
}

// This is below the cares and Next is above them, so a double click on Next can't give a day away.
view CallSitter() {
  <div class="row">
    <button on.click={session.play(:call_sitter)}>
      <Icon name={icons.phone}/>"Call the sitter"
    </button>
  </div>
}

pub view Caring() {
  if showing.round.first() is some(yours) {
    <Prompt title={verdict(yours)} detail="Argyle will remember that.">
      <GoOn label="Next"/>
    </Prompt>
  } else {
    situation = session.current.situations()[0]
    <Prompt
      title="Argyle is {mood_text(situation)}."
      detail="{room_text(situation)} What do you do?"
    />
  }
  <CareButtons chosen={showing.round.first()?.example.care} on.choose={session.play(:care(value))}/>
  <Outcomes round={showing.round}/>
}

fn verdict(yours: Memory) -> Str {
  if session.was_too_slow and not rescuing.is_open { return "The moment passed." }
  if is_met(yours.example) { "Just right." } else { "Not quite." }
}

pub view Prompt(title: Str, detail: Str, children: view()) {
  <div class="prompt">
    <hgroup aria-live="polite"><h2>{title}</h2><p>{detail}</p></hgroup>
    children()
  </div>
}

// Skip and Next are one button, so that the end of a round doesn't snatch the focus back.
pub view GoOn(label: Str) {
  <button
    class="primary"
    autofocus
    on.click={if playout.is_running { playout.skip_ahead() } else { go_on() }}
  >
    if playout.is_running { "Skip" } else { "{label}" }
    <Icon name={icons.arrow_right}/>
  </button>
}

fn go_on() {
  if rescuing.is_open { rescuing.go_on() } else { session.play(:go_on) }
}

pub view CareButtons(chosen: Care?, on.choose: Care) {
  <div class="cares" role="group" aria-label="Care for Argyle">
    for care in Care.all {
      <button
        class="plain"
        aria-keyshortcuts={key_for(care)}
        class.is-chosen={chosen == care}
        disabled={chosen is not none}
        on.click={on.choose(care)}
      >
        <PropIcon care={care}/>{care_title(care)}
      </button>
    }
  </div>
}

pub view Outcomes(round: [Memory]) {
  <ul class="outcomes" aria-live="polite">
    for generation, memory in round key generation {
      <li class.is-missed={not is_met(memory.example)}>
        <Icon name={if is_met(memory.example) { icons.check } else { icons.x }}/>
        <span>{outcome_text(generation, memory)}</span>
        if generation > 0 {
          <button
            class="small"
            aria-label="Why did {name_of(generation - 1)} do that?"
            on.click={inquiry.ask_about_memory(generation, memory)}
          >
            "Why?"
          </button>
        }
      </li>
    }
  </ul>
}
