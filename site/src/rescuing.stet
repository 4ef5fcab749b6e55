// The rescue that this tab has open.
import json { Json }
import storage
import ./playout
import ./rules/attempt { Attempt, attempt_of, catch_up }
import ./rules/logbook { Logbook }
import ./rules/rescues { Rescue }
import ./rules/situation { Example }
import ./saving/rescue_save { RescueSave }
import ./saving/tab_copy { tab_copy }

live save = tab_copy(:rescues, RescueSave(), on.outside_change: follow_save())

pub live logbook: Logbook = @save.held.value.logbook
pub live is_save_damaged = @save.held.is_damaged

// What this tab has open. With no rescue, that's the player's own game. The list covers either.
data Place { rescue: Rescue? = none, is_listing: Bool = false }
Place is Json

live place = storage.slot("open", Place {}, area: :tab, shows_notice: false)
pub live is_listing = @place.value.is_listing

pub var current: Attempt? = @place.value.rescue.map(chosen => saved_attempt(chosen))
pub live rescue: Rescue? = @current?.rescue
pub live is_open = @current is not none

// This goes up whenever `current` is replaced, even by an equal one, as when Try again is pressed
// before the first scene.
pub var times_changed = 0

// Whether the latest scene is still on the stage.
pub var is_watching = false

fn saved_attempt(rescue: Rescue) -> Attempt { attempt_of(rescue, @logbook.record(rescue).scenes) }

fn set_place(place: Place) { @place.set(place) }

pub fn open_list() { set_place(Place { rescue: @rescue, is_listing: true }) }

pub fn close_list() { set_place(Place { rescue: @rescue }) }

// With none, this goes back to the player's own game.
pub fn open(rescue: Rescue?) {
  set_place(Place { rescue })
  if rescue != @rescue { show(rescue.map(chosen => saved_attempt(chosen))) }
}

fn show(take attempt: Attempt?) {
  playout.skip_ahead()
  @times_changed += 1
  @is_watching = false
  @current = attempt
}

pub fn act_out(scene: Example) {
  var attempt = copy @current else return
  if attempt.is_done or @is_watching { return }
  attempt.act_out(scene)
  if not record(attempt) { return }
  show(attempt)
  @is_watching = true
  playout.start(attempt.family.size())
}

pub fn go_on() { @is_watching = false }

pub fn try_again() {
  attempt = Attempt(@rescue else return)
  if record(attempt) { show(attempt) }
}

// If this tab was behind, it's only brought up to date, since the press was meant for another
// family.
fn record(attempt: Attempt) -> Bool {
  seen = @logbook.record(attempt.rescue).scenes
  @save.record(latest => latest.logbook.keep(attempt, seen))
}

// What's on the stage is left alone unless this rescue's scenes have changed.
fn follow_save() {
  var attempt = copy @current else return
  scenes = @logbook.record(attempt.rescue).scenes
  if scenes == attempt.scenes { return }
  catch_up(edit attempt, scenes)
  show(attempt)
}
