// An adoption and the win. Their buttons are away from where Next was, so that a double click on
// that doesn't skip them.
import icons { Icon }
import ../cast { name_of }
import ../inquiry
import ../rescuing
import ../rules/family { choose }
import ../rules/report { Quirk, last_quirk }
import ../session
import ../showing
import ../words { care_title, situation_text }
import ./control_parts { GoOn, Prompt }

table arrival(generation: Int) -> Str {
  1    => "A smaller sock fell out of the dryer. Argyle means to raise it exactly as you would. You still look after Argyle, but with Bobbin you can only watch."
  2    => "This one was stuck inside a pillowcase. Bobbin has never had a thing from you, so all that it knows about care is what Argyle did."
  else => "This one came out of the filter. That makes three tiny caregivers, and you win when they all get through one day without a mistake."
}

pub view Adoption() {
  youngest = showing.memories.size - 1

  <Prompt
    title="{name_of(youngest - 1)} has adopted {name_of(youngest)}!"
    detail={arrival(youngest)}
  />
  <div><GoOn label="Start the day" on.go_on={session.play(:go_on)}/></div>
}

pub view Celebration() {
  sitters = showing.memories[0].count(memory => memory.giver == :sitter)
  yours = showing.memories[0].size - sitters
  sitters_share: Text = if sitters > 0 { " the sitter set {sitters}," } else { "" }
  theirs = showing.memories[1..].sum(own => own.size)

  <Prompt
    title="Three generations got through the day!"
    detail="It took {session.current.day} days. You set {yours} examples,{sitters_share} and they handed down {theirs} more."
  />
  if last_quirk(session.current) is some(quirk) {
    <Heirloom quirk={quirk}/>
  } else {
    <p class="heirloom">"There isn't one odd habit left among the three of them."</p>
  }
  <div class="row">
    <GoOn label="Keep playing" on.go_on={session.play(:go_on)}/>
    <button on.click={rescuing.open_list()}><Icon name={icons.life_buoy}/>"Rescues"</button>
  </div>
}

view Heirloom(quirk: Quirk) {
  live choice = choose(showing.memories[quirk.generation], quirk.situation)

  <p class="heirloom">
    <span>
      "Every family keeps a quirk. {name_of(quirk.generation)} still thinks: "
      <q>"{situation_text(quirk.situation)}? {care_title(@choice.habit.care)}!"</q>
    </span>
    <button
      class="small"
      on.click={inquiry.ask_about_habit(quirk.generation, @choice.habit, @choice.reasons)}
    >
      "Why?"
    </button>
  </p>
}
