// The rescue that this tab has open, and the save that all five share.
import json { Json }
import storage
import ./rules/attempt { Attempt, attempt_of, catch_up }
import ./rules/logbook { Logbook }
import ./rules/sitter { Rescue }
import ./rules/situation { Example }
import ./showing

data Save { logbook: Logbook, is_stand_in: Bool = false }
Save is Json { skip is_stand_in }

fn Save.keep(edit self, attempt: Attempt, seen: [Example]) -> Bool {
  if not @logbook.keep(attempt, seen) { return false }
  @is_stand_in = false
  true
}

// A slot holds on to its last value if it can't read a text, and the rescues are to start afresh.
fn read_save(text: Str) -> Save? {
  json.try_decode<Save>(text) else Save { logbook: Logbook(), is_stand_in: true }
}

live saved = storage.slot(
  "rescues",
  Save { logbook: Logbook() },
  from_text: read_save,
  area: :unsent,
  on.outside_change: load(),
)

pub live logbook: Logbook = @saved.value.logbook
pub live is_save_damaged = @saved.value.is_stand_in

// What this tab has open. With no rescue, that's the player's own game. The list covers either.
data Place { rescue: Rescue? = none, is_listing: Bool = false }
Place is Json

live place = storage.slot("open", Place {}, area: :tab, shows_notice: false)
pub live is_listing = @place.value.is_listing

// The saved scenes that `current` came of.
var seen: List<Example> = saved_scenes(@place.value.rescue)

pub var current: Attempt? = @place.value.rescue.map(chosen => attempt_of(chosen, @seen))
pub live rescue: Rescue? = @current?.rescue
pub live is_open = @current is not none

// Whether the latest scene is still on the stage.
pub var is_watching = false

fn saved_scenes(rescue: Rescue?) -> List<Example> { @logbook.record(rescue else return []).scenes }

fn set_place(place: Place) { @place.set(place) }

pub fn open_list() { set_place(Place { rescue: @rescue, is_listing: true }) }

pub fn close_list() { set_place(Place { rescue: @rescue }) }

// With none, this goes back to the player's own game.
pub fn open(rescue: Rescue?) {
  set_place(Place { rescue })
  if rescue == @rescue { return }
  @seen = saved_scenes(rescue)
  show(rescue.map(chosen => attempt_of(chosen, @seen)))
}

fn show(take attempt: Attempt?) {
  showing.skip_ahead()
  @is_watching = false
  @current = attempt
}

pub fn act_out(scene: Example) {
  var attempt = copy @current else return
  if attempt.is_done or @is_watching { return }
  attempt.act_out(scene)
  if not record(attempt) { return }
  show(attempt)
  @is_watching = true
  showing.play_out()
}

pub fn go_on() { @is_watching = false }

pub fn try_again() {
  attempt = Attempt(@rescue else return)
  if record(attempt) { show(attempt) }
}

// If this tab was behind, it's only brought up to date, since the press was meant for another
// family.
fn record(attempt: Attempt) -> Bool {
  (scenes, was_told) = (copy @seen, @is_save_damaged)
  @saved.read_again()
  is_kept = (was_told or not @is_save_damaged) and @saved.change(it => it.keep(attempt, scenes))
  if is_kept { @seen = attempt.scenes } else { load() }
  is_kept
}

fn load() {
  scenes = saved_scenes(@rescue)
  if scenes == @seen { return }
  var attempt = copy @current else return
  catch_up(edit attempt, scenes)
  @seen = scenes
  show(attempt)
}
