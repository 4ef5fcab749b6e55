import widgets/dialog
import widgets/tooltips
import ./art/sock { SockDefinitions }
import ./inquiry
import ./keys
import ./rescuing
import ./saving/shelves
import ./session
import ./showing { Mode }
import ./views/care_label { CareLabel }
import ./views/controls { Controls }
import ./views/diary { Diary }
import ./views/masthead { Masthead }
import ./views/mind { Mind }
import ./views/notices { DamagedGameNotice, DamagedRescuesNotice, UnsavedNotice }
import ./views/patience
import ./views/quilt { Quilt }
import ./views/rescue { Scoreboard }
import ./views/rescue_list { RescueList }
import ./views/stage { Stage }
import ./views/why { Why }
import ./words { hour_names }

// Nothing is written to storage but the two saves, No hurry and what a tab has open. So the claims
// below, which are about `shelves.store`, cover every write to a save.
claim never uses Storage.set except [shelves.store, patience.set_waits_forever, rescuing.set_place]

// A save changes only by a move, by play in a rescue, or because the player agrees to start over.
claim never uses shelves.store except [session.record, rescuing.record, session.start_over]
claim before session.start_over() { dialog.confirm returned true }

// Neither save is written until what a crash took has been put back.
claim before shelves.store(_, _, _) { shelves.is_recovered }

// No move is saved to the player's own game while a rescue is open.
claim before session.record(_) { rescuing.current is none }

// This is the width at which style.css goes down to one column.
fn has_one_column() -> Bool { Window.matches_media("(width < 62rem)") }

var is_narrow = has_one_column()

task follow_width {
  loop {
    await Window.wait_for(["resize"])
    @is_narrow = has_one_column()
  }
}

type Panel = care_label | scores

data Layout {
  under_stage: List<Panel> = [],
  above_trees: List<Panel> = [],
  below_trees: List<Panel> = [],
}

// In one column the trees come straight after the controls. It's the other panels that move, and
// not by CSS, so that the trees keep their zoom and Tab goes in the order that's seen.
table layout_for(is_narrow: Bool, mode: Mode) -> Layout {
  false | _         => Layout { under_stage: [:care_label], above_trees: [:scores] }
  true  | :own_game => Layout { below_trees: [:care_label, :scores] }
  true  | :rescue   => Layout { below_trees: [:scores, :care_label] }
}

view Page() {
  live layout = layout_for(@is_narrow, showing.mode)

  <div class="page light" on.keydown={keys.press(event)}>
    <SockDefinitions/>
    <Masthead/>
    <main>
      <div class="column">
        match showing.mode {
          :own_game => <DamagedGameNotice/>
          :rescue => <DamagedRescuesNotice/>
        }
        <section class="patch playroom" aria-label="The laundry room">
          <p class="clock">{caption()}</p>
          <Stage/>
          <Controls
            is_paused={masthead.is_asking_to_start_over or inquiry.is_open or rescuing.is_listing}
          />
        </section>
        <Panels panels={@layout.under_stage}/>
      </div>
      <div class="column">
        <Panels panels={@layout.above_trees}/>
        <Mind key={rescuing.rescue?.name else "own"}/>
        <Panels panels={@layout.below_trees}/>
      </div>
    </main>
    if inquiry.diary_generation is some(generation) { <Diary generation={generation}/> }
    if inquiry.current is some(asked) { <Why asked={asked}/> }
    if rescuing.is_listing { <RescueList/> }
    <UnsavedNotice/>
    <tooltips.Tooltips/>
    <dialog.ConfirmDialog/>
  </div>
}

view Panels(panels: [Panel]) {
  for panel in panels {
    match panel {
      :care_label => <CareLabel/>
      :scores => if rescuing.current is some(attempt) {
        <Scoreboard attempt={attempt}/>
      } else {
        <Quilt/>
      }
    }
  }
}

fn caption() -> Text {
  if rescuing.rescue is some(rescue) { return "Rescue · {rescue.title}" }
  "Day {session.current.day} · {time_of_day()}"
}

fn time_of_day() -> Text {
  match session.current.phase {
    :bedtime | :pretending => "Make-believe"
    else => hour_names[session.current.hour]
  }
}
