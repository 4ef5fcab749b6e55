// The rescue that this tab has open, and the save that all five share.
import storage
import ./rules/attempt { Attempt, attempt_of }
import ./rules/logbook { Logbook }
import ./rules/sitter { Rescue }
import ./rules/situation { Example }
import ./showing

live saved = storage.slot("rescues", Logbook(), area: :unsent)
pub live logbook: Logbook = @saved.value

pub var is_listing = false

// This is none while the player's own game is on show.
pub var current: Attempt? = none
pub live rescue: Rescue? = @current?.rescue
pub live is_open = @current is not none

// The saved scenes that `current` came of.
var seen: List<Example> = []

// Whether the latest scene is still on the stage.
pub var is_watching = false

pub fn open_list() { @is_listing = true }

pub fn close_list() { @is_listing = false }

// With none, this goes back to the player's own game.
pub fn open(rescue: Rescue?) {
  close_list()
  if rescue == @rescue { return }
  @seen = if rescue is some(chosen) { @logbook.record(chosen).scenes } else { [] }
  show(rescue.map(chosen => attempt_of(chosen, @seen)))
}

fn show(take attempt: Attempt?) {
  showing.skip_ahead()
  @is_watching = false
  @current = attempt
}

pub fn act_out(scene: Example) {
  var attempt = copy @current else return
  if attempt.is_done or @is_watching { return }
  attempt.act_out(scene)
  if not record(attempt) { return }
  show(attempt)
  @is_watching = true
  showing.play_out()
}

pub fn go_on() { @is_watching = false }

pub fn try_again() {
  attempt = Attempt(@rescue else return)
  if record(attempt) { show(attempt) }
}

fn record(attempt: Attempt) -> Bool {
  scenes = copy @seen
  is_kept = @saved.change(it => it.keep(attempt, scenes))
  if is_kept { @seen = attempt.scenes }
  is_kept
}
