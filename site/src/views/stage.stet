import ../art/confetti { Confetti }
import ../art/props { Mitten, Prop }
import ../art/room { Room }
import ../art/sock { Sock, face_after, face_for }
import ../cast { character }
import ../make_believe
import ../rules/family { Choice, Memory, caregivers_in, choose }
import ../rules/situation { Situation }
import ../session
import ../showing
import ../words { care_title, main_reason, room_text }

// Where each generation stands in a full family. A smaller family moves over, toward the middle.
const spots = [215, 425, 590, 720]
const shift_for_each_missing = 55

live situations: List<Situation> = if showing.phase == :bedtime {
  List.filled(showing.memories.size, make_believe.scene)
} else if showing.is_scene_on_stage {
  List.filled(showing.memories.size, showing.round[0].example.situation)
} else {
  session.current.situations()
}

// While a scene is being set, the caregivers say what they'd do in it.
live thoughts: List<Choice> = if showing.phase == :bedtime {
  caregivers_in(showing.memories).map(own => choose(own, make_believe.scene))
} else {
  showing.round.filter_map(memory => memory.choice())
}

pub view Stage() {
  shift = (spots.size - @situations.size) * shift_for_each_missing

  <svg
    class="stage"
    viewBox="0 0 800 380"
    role="img"
    aria-label="The laundry room. {room_text(@situations[0])}"
  >
    <Room situation={@situations[0]}>
      <g class="family" style.translate="{shift}px 350px">
        <g class="hand" class.is-giving={is_busy(showing.round.first())}><Mitten/></g>
        for generation, situation in @situations key generation {
          <g transform="translate({spots[generation]} 0)">
            <Member
              generation={generation}
              situation={situation}
              received={showing.round.get(generation)}
              given={showing.round.get(generation + 1)}
            />
          </g>
        }
      </g>
      if showing.phase == :celebrating { <Confetti/> }
    </Room>
  </svg>
}

fn is_busy(given: read Memory?) -> Bool {
  given is some(memory) and memory.example.care != :nothing
}

view Member(generation: Int, situation: Situation, received: read Memory?, given: read Memory?) {
  who = character(generation)
  is_party = showing.phase is :adopting | :celebrating
  mood = received.map(memory => face_after(memory.example)) else face_for(situation.signal)

  <g transform="scale({who.scale})">
    <g class="member" class.is-giving={is_busy(given)}>
      <Sock
        who={who}
        face={if is_party { :happy } else { mood }}
        is_rumbling={situation.is_rumbling and received?.example.care != :feed and not is_party}
      />
    </g>
  </g>
  if received is some(memory) {
    <g transform="translate({-66.0 * who.scale - 12.0} {-108.0 * who.scale}) scale({0.5 + who.scale * 0.6})">
      <g class="gift"><Prop care={memory.example.care}/></g>
    </g>
  }
  if @thoughts.get(generation) is some(choice) {
    <g transform="translate({18.0 * who.scale} {-218.0 * who.scale})"><Thought choice={choice}/></g>
  }
}

// The bubble's tail is at the origin. It hangs to the left, where it can't hide the cat.
view Thought(choice: Choice) {
  <g class="thought">
    <path d="M0 0l-16-13h-52q-14 0-14-14v-24q0-14 14-14h108q14 0 14 14v24q0 14-14 14h-38Z"/>
    <text x="-14" y="-44">{main_reason(choice)}</text>
    <text class="decision" x="-14" y="-23">"{care_title(choice.habit.care)}!"</text>
  </g>
}
