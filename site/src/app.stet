import icons { Icon }
import widgets/dialog
import widgets/tooltips
import ./art/sock { SockDefinitions }
import ./inquiry
import ./keys
import ./rescuing
import ./saving/shelves
import ./session
import ./views/care_label { CareLabel }
import ./views/controls { Controls }
import ./views/diary { Diary }
import ./views/mind { Mind }
import ./views/patience { PatienceSwitch }
import ./views/quilt { Quilt }
import ./views/rescue { Scoreboard }
import ./views/rescue_list { DamageNotice, RescueList }
import ./views/stage { Stage }
import ./views/unsaved { UnsavedNotice }
import ./views/why { Why }
import ./words { hour_names }

// Nothing is written to storage but the two saves, No hurry and what a tab has open. So the claims
// below, which are about `shelves.store`, cover every write to a save.
claim never uses Storage.set except [shelves.store, patience.set_waits_forever, rescuing.set_place]

// A save changes only by a move, by play in a rescue, or because the player agrees to start over.
claim never uses shelves.store except [session.record, rescuing.record, session.start_over]
claim before session.start_over() { dialog.confirm returned true }

// Neither save is written until what a crash took has been put back.
claim before shelves.store(_, _, _) { shelves.is_recovered }

// No move is saved to the player's own game while a rescue is open.
claim before session.record(_) { rescuing.current is none }

// This is the width at which style.css goes down to one column.
fn has_one_column() -> Bool { Window.matches_media("(width < 62rem)") }

var is_narrow = has_one_column()

task follow_width {
  loop {
    await Window.wait_for(["resize"])
    @is_narrow = has_one_column()
  }
}

view Page() {
  <div class="page light" on.keydown={keys.press(event)}>
    <SockDefinitions/>
    <Masthead/>
    <main>
      <div class="column">
        if rescuing.is_open {
          <DamageNotice/>
        } else if session.is_save_damaged {
          <div class="alert warning" role="alert">
            "Your saved game couldn't be read. If you play on, this game takes its place."
          </div>
        }
        <section class="patch playroom" aria-label="The laundry room">
          <p class="clock">{caption()}</p>
          <Stage/>
          <Controls
            is_paused={ask_to_start_over.running or inquiry.is_open or rescuing.is_listing}
          />
        </section>
        if not @is_narrow { <CareLabel/> }
      </div>
      <div class="column">
        // In one column the trees come straight after the controls. It's the other panels that
        // move, and not by CSS, so that the trees keep their zoom and Tab goes in the order that's
        // seen.
        if not @is_narrow { <Scores/> }
        <Mind key={rescuing.rescue?.name else "own"}/>
        if @is_narrow {
          if rescuing.is_open { <Scores/> }
          <CareLabel/>
          if not rescuing.is_open { <Scores/> }
        }
      </div>
    </main>
    if inquiry.diary_generation is some(generation) { <Diary generation={generation}/> }
    if inquiry.current is some(asked) { <Why asked={asked}/> }
    if rescuing.is_listing { <RescueList/> }
    <UnsavedNotice/>
    <tooltips.Tooltips/>
    <dialog.ConfirmDialog/>
  </div>
}

view Scores() {
  if rescuing.current is some(attempt) { <Scoreboard attempt={attempt}/> } else { <Quilt/> }
}

view Masthead() {
  <header class="masthead">
    <hgroup>
      <h1>"Your Pet's Pet"</h1>
      <p>"Look after a sock. It's taking notes."</p>
    </hgroup>
    <div class="row">
      if not rescuing.is_open { <PatienceSwitch/> }
      <button class="ghost small" on.click={rescuing.open_list()}>
        <Icon name={icons.life_buoy}/>"Rescues"
      </button>
      if rescuing.is_open {
        <button class="ghost small" on.click={rescuing.open(none)}>
          <Icon name={icons.arrow_left}/>"Back to my socks"
        </button>
      } else {
        <button class="ghost small" on.click={ask_to_start_over()}>
          <Icon name={icons.rotate_ccw}/>"Start over"
        </button>
      }
    </div>
  </header>
}

fn caption() -> Text {
  if rescuing.rescue is some(rescue) { return "Rescue · {rescue.title}" }
  "Day {session.current.day} · {time_of_day()}"
}

fn time_of_day() -> Text {
  match session.current.phase {
    :bedtime | :pretending => "Make-believe"
    else => hour_names[session.current.hour]
  }
}

action ask_to_start_over() {
  skip if running

  detail = "You'll be back to one sock, with no memories and no habits."
  if await dialog.confirm(
    "Put them all in the wash?",
    detail: detail,
    accept: "Wash them",
    is_destructive: true,
  ) {
    session.start_over()
  }
}
