// A look inside each sock's head.
import widgets/tabs
import ../art/sock { Portrait }
import ../cast { character, name_of }
import ../inquiry
import ../make_believe
import ../rules/family { habits_from }
import ../rules/habits { Habits }
import ../rules/report { blind_spots }
import ../rules/situation { Situation, all_situations }
import ../showing
import ./habit_mobile { HabitMobile }

pub view Mind() {
  var picked = 0
  live generation = min(@picked, showing.memories.size - 1)
  live habits = habits_from(showing.memories[@generation])

  // Starting over takes the younger socks away, and one that comes back is no longer picked.
  task forget_missing_sock {
    restart on showing.memories.size

    @picked = @generation
  }

  <section class="patch mind" aria-label="Habits">
    <tabs.Tabs
      id="minds"
      aria-label="Whose habits"
      items={List.filled_by(showing.memories.size, it => Int(it))}
      selected={@generation}
      on.select={@picked = value}
    >
      view label(it) { <Portrait who={character(it)}/> {name_of(it)} }
    </tabs.Tabs>
    <tabs.Panel id="minds" class="inside">
      if @habits is some(habits) {
        <Learned key={@generation} generation={@generation} habits={habits}/>
      } else {
        <p class="fluff">
          "{name_of(@generation)}'s head is all fluff so far. Its habits will hang here, as soon as it has an example to go on."
        </p>
      }
    </tabs.Panel>
  </section>
}

view Learned(generation: Int, habits: Habits) {
  live mistaken = blind_spots(habits)

  total = all_situations.size

  <div class="readiness">
    <span>
      "{name_of(generation)} would get "
      <strong>"{total - @mistaken.size} of {total}"</strong>
      " situations right."
    </span>
    <button class="small" on.click={inquiry.open_diary(generation)}>
      {showing.memories[generation].size.with_noun("memory", "memories")}
    </button>
  </div>
  <HabitMobile
    generation={generation}
    habits={habits}
    blind_spots={@mistaken}
    lit={on_its_mind(generation)}
  />
  <small class="muted">"Pick a habit to see its examples. Dashed ones are sometimes wrong."</small>
}

// By day, that's the situation in which a sock has just given care, or else has just had some.
fn on_its_mind(generation: Int) -> Situation? {
  if showing.phase == :bedtime { return make_believe.scene }
  if showing.round.get(generation + 1) is some(given) { return given.example.situation }
  showing.round.get(generation)?.example.situation
}
