// Today's care, with a row for each caregiver and a square for each hour.
import icons { Icon }
import ../art/props { PropIcon }
import ../cast { caregiver_of, name_of }
import ../inquiry
import ../rules/days { hours_in_day }
import ../rules/family { Memory, full_family }
import ../rules/needs { is_met }
import ../rules/scores { daytime, needs_met }
import ../session
import ../showing
import ../words { hour_names, outcome_text }

pub view Quilt() {
  <section class="patch quilt" aria-label="Today's quilt">
    <h2>"Today's quilt"</h2>
    <p class="goal">{goal()}</p>
    <ul>
      for generation, memories in showing.memories key generation {
        <QuiltRow generation={generation} memories={memories}/>
      }
    </ul>
  </section>
}

fn goal() -> Text {
  if session.current.won_on is some(day) {
    return "They first got through a whole day on day {day}."
  }

  size = showing.memories.size
  if size == 1 { return "Six moments, and one sock. How hard can it be?" }
  if size < full_family {
    return "Raise three tiny caregivers who can get through a whole day."
  }

  "To win, Argyle, Bobbin and Tuft must each meet all six needs."
}

view QuiltRow(generation: Int, memories: [Memory]) {
  today = daytime(memories, session.current.day)

  <li>
    <span class="pair">
      <strong>{carers(generation, today)}</strong>" "<span>"→ {name_of(generation)}"</span>
    </span>
    for hour in 0..hours_in_day {
      if today.get(hour) is some(memory) {
        <Square generation={generation} hour={hour} memory={memory}/>
      } else {
        <span class="square is-blank" class.is-now={hour == session.current.hour}></span>
      }
    }
    <span class="score">"{needs_met(memories, session.current.day)}/{hours_in_day}"</span>
  </li>
}

fn carers(generation: Int, today: [Memory]) -> Text {
  from_sitter = today.count(memory => memory.giver == :sitter)
  if from_sitter == 0 { return caregiver_of(generation) }
  if from_sitter == today.size { "Sitter" } else { "You and sitter" }
}

view Square(generation: Int, hour: Int, memory: Memory) {
  label = "{hour_names[hour]}: {outcome_text(generation, memory)}"

  if generation == 0 {
    <span class="square" role="img" tabindex="0" aria-label={label} data-tip={label}>
      <Cloth memory={memory}/>
    </span>
  } else {
    <button
      class="plain square"
      aria-label={label}
      data-tip={label}
      on.click={inquiry.ask_about_memory(generation, memory)}
    >
      <Cloth memory={memory}/>
    </button>
  }
}

view Cloth(memory: Memory) {
  <span class="cloth" class.is-missed={not is_met(memory.example)}>
    <PropIcon care={memory.example.care}/>
    if not is_met(memory.example) { <span class="cross"><Icon name={icons.x}/></span> }
  </span>
}
