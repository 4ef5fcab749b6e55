// The parts that the screens under the stage are made of. None of them makes a move by itself, so
// they serve both the player's own game and a rescue.
import icons { Icon }
import ../art/props { PropIcon }
import ../cast { name_of }
import ../inquiry
import ../keys { key_for }
import ../playout
import ../rules/family { Memory }
import ../rules/needs { is_met }
import ../rules/situation { Care }
import ../words { care_title, outcome_text }

pub view Prompt(title: Str, detail: Str, children: view()) {
  <div class="prompt">
    <hgroup aria-live="polite"><h2>{title}</h2><p>{detail}</p></hgroup>
    children()
  </div>
}

// Skip and Next are one button, so that the end of a round doesn't snatch the focus back.
pub view GoOn(label: Str, on.go_on) {
  <button
    class="primary"
    autofocus
    on.click={if playout.is_running { playout.skip_ahead() } else { on.go_on() }}
  >
    if playout.is_running { "Skip" } else { "{label}" }
    <Icon name={icons.arrow_right}/>
  </button>
}

// What's said of the care that Argyle has just had.
pub view Verdict(memory: Memory, was_too_slow: Bool, on.go_on) {
  <Prompt title={verdict(was_too_slow, is_met(memory.example))} detail="Argyle will remember that.">
    <GoOn label="Next" on.go_on={on.go_on()}/>
  </Prompt>
}

table verdict(was_too_slow: Bool, was_right: Bool) -> Str {
  true  | _     => "The moment passed."
  false | true  => "Just right."
  false | false => "Not quite."
}

pub view CareButtons(chosen: Care?, on.choose: Care) {
  <div class="cares" role="group" aria-label="Care for Argyle">
    for care in Care.all {
      <button
        class="plain"
        aria-keyshortcuts={key_for(care)}
        class.is-chosen={chosen == care}
        disabled={chosen is not none}
        on.click={on.choose(care)}
      >
        <PropIcon care={care}/>{care_title(care)}
      </button>
    }
  </div>
}

pub view Outcomes(round: [Memory]) {
  <ul class="outcomes" aria-live="polite">
    for generation, memory in round key generation {
      <li class.is-missed={not is_met(memory.example)}>
        <Icon name={if is_met(memory.example) { icons.check } else { icons.x }}/>
        <span>{outcome_text(generation, memory)}</span>
        if generation > 0 {
          <button
            class="small"
            aria-label="Why did {name_of(generation - 1)} do that?"
            on.click={inquiry.ask_about_memory(generation, memory)}
          >
            "Why?"
          </button>
        }
      </li>
    }
  </ul>
}
