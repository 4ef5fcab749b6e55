// The rescue that this tab has open, and the save that all five share.
import json { Json }
import storage
import ./make_believe
import ./rules/attempt { Attempt, attempt_of, catch_up }
import ./rules/logbook { Logbook }
import ./rules/sitter { Rescue }
import ./rules/situation { Example }
import ./saves { Shelf }
import ./showing

data Save { logbook: Logbook }
Save is Json { is_saved = true }

// This tab's copy of the save, with any scenes that there was no room for.
data Held { logbook: Logbook = Logbook(), is_damaged: Bool = false }

// If the text is damaged, the rescues start afresh.
fn open_logbook(text: Text?) -> Held {
  if saves.decode<Save>(text else return Held {}) is some(save) and save.logbook.is_possible() {
    return Held { logbook: save.logbook }
  }

  Held { is_damaged: true }
}

// What was saved when this tab last read or wrote it.
var known_text: Text? = saves.read_text(:rescues)
var held: Held = open_logbook(@known_text)

pub live logbook: Logbook = @held.logbook
pub live is_save_damaged = @held.is_damaged

live other_tabs = storage.watch(Shelf.rescues.key, on.outside_change: load())

// What this tab has open. With no rescue, that's the player's own game. The list covers either.
data Place { rescue: Rescue? = none, is_listing: Bool = false }
Place is Json

live place = storage.slot("open", Place {}, area: :tab, shows_notice: false)
pub live is_listing = @place.value.is_listing

// The saved scenes that `current` came of.
var seen: List<Example> = saved_scenes(@place.value.rescue)

pub var current: Attempt? = @place.value.rescue.map(chosen => attempt_of(chosen, @seen))
pub live rescue: Rescue? = @current?.rescue
pub live is_open = @current is not none

// Whether the latest scene is still on the stage.
pub var is_watching = false

fn saved_scenes(rescue: Rescue?) -> List<Example> { @logbook.record(rescue else return []).scenes }

fn set_place(place: Place) { @place.set(place) }

pub fn open_list() { set_place(Place { rescue: @rescue, is_listing: true }) }

pub fn close_list() { set_place(Place { rescue: @rescue }) }

// With none, this goes back to the player's own game.
pub fn open(rescue: Rescue?) {
  set_place(Place { rescue })
  if rescue == @rescue { return }
  @seen = saved_scenes(rescue)
  show(rescue.map(chosen => attempt_of(chosen, @seen)))
}

fn show(take attempt: Attempt?) {
  showing.skip_ahead()
  make_believe.clear_rescue_stage()
  @is_watching = false
  @current = attempt
}

pub fn act_out(scene: Example) {
  var attempt = copy @current else return
  if attempt.is_done or @is_watching { return }
  attempt.act_out(scene)
  if not record(attempt) { return }
  show(attempt)
  @is_watching = true
  showing.play_out()
}

pub fn go_on() { @is_watching = false }

pub fn try_again() {
  attempt = Attempt(@rescue else return)
  if record(attempt) { show(attempt) }
}

// If this tab was behind, it's only brought up to date, since the press was meant for another
// family.
fn record(attempt: Attempt) -> Bool {
  if saves.is_opening { return false }
  (scenes, was_told) = (copy @seen, @is_save_damaged)
  load()
  if (@is_save_damaged and not was_told) or not @held.logbook.keep(attempt, scenes) { return false }
  @seen = attempt.scenes
  text = json.encode(Save { logbook: @logbook })
  if saves.write_text(:rescues, text, @is_save_damaged) {
    @known_text = text
    @held.is_damaged = false
  }

  true
}

// Takes up whatever has been saved elsewhere, in place of any scenes that this tab failed to save.
fn load() {
  text = saves.read_text(:rescues)
  if text == @known_text { return }
  @held = open_logbook(text)
  @known_text = text

  scenes = saved_scenes(@rescue)
  if scenes == @seen { return }
  var attempt = copy @current else return
  catch_up(edit attempt, scenes)
  @seen = scenes
  show(attempt)
}
