// What's under the stage in a rescue, and what's in place of the quilt.
import icons { Icon }
import ../art/sock { Portrait }
import ../cast { character, name_of }
import ../make_believe
import ../rescuing
import ../rules/attempt { Attempt, score }
import ../rules/family { Memory, caregivers_in, examples_in }
import ../rules/rescues { Rescue }
import ../rules/situation { all_situations }
import ../showing
import ./bedtime { SceneSetter }
import ./control_parts { CareButtons, Outcomes, Prompt, Verdict }

table sitters_habit(rescue: Rescue) -> Str {
  :good_intentions     => "None: the socks jumped to conclusions"
  :early_to_bed        => "Tucks in whenever it's dark"
  :never_a_dull_moment => "Plays whenever Argyle is humming"
  :under_the_covers    => "Does nothing in a storm"
  :cat_person          => "Feeds whenever the cat is there"
}

fn scene_count(attempt: Attempt) -> Text { attempt.scenes.size.with_noun("scene", "scenes") }

pub view RescueControls(attempt: Attempt) {
  match showing.phase {
    :bedtime => {
      <Prompt
        title="Put this family right."
        detail="Set scenes and show Argyle what to do, until Argyle, Bobbin and Tuft each get all 64 situations right. Their trees and memories show what went wrong."
      />
      <SceneSetter scene={make_believe.scene}/>
      <CareButtons chosen={none} on.choose={make_believe.act_out(value)}/>
    }
    :celebrating => {
      <Prompt
        title="Rescued in {scene_count(attempt)}. Par is {attempt.rescue.par}."
        detail="The sitter's habit? {sitters_habit(attempt.rescue)}."
      />
      <Outcomes round={showing.round}/>
    }
    else => {
      <Verdict memory={showing.round[0]} was_too_slow={false} on.go_on={rescuing.go_on()}/>
      <CareButtons chosen={showing.round[0].example.care}/>
      <Outcomes round={showing.round}/>
    }
  }
  <div class="row">
    if showing.phase == :bedtime {
      <span class="muted">"This is scene {(attempt.scenes.size + 1).with_commas()}."</span>
    }
    <button class="end" on.click={rescuing.try_again()}>
      <Icon name={icons.rotate_ccw}/>"Try again"
    </button>
  </div>
}

pub view Scoreboard(attempt: Attempt) {
  <section class="patch scoreboard" aria-label="Scores">
    <h2>{attempt.rescue.title}</h2>
    <p class="goal">"Every scene counts, so use as few as you can."</p>
    <ul>
      for generation, memories in caregivers_in(showing.memories) key generation {
        <Score generation={generation} memories={memories}/>
      }
    </ul>
    <p class="tally">
      <strong>"{scene_count(attempt)} used"</strong>
      <span>"Par {attempt.rescue.par}"</span>
    </p>
  </section>
}

view Score(generation: Int, memories: [Memory]) {
  live right = score(examples_in(memories))

  <li>
    <Portrait who={character(generation)}/>
    <strong>{name_of(generation)}</strong>
    <span class="track">
      <span
        style.width="{@right * 100 / all_situations.size}%"
        style.background-color={character(generation).color}
      ></span>
    </span>
    <span class="score">"{@right}/{all_situations.size}"</span>
  </li>
}
