// The texts that the game and the rescues are saved as, and the only code that writes them.
import json { Json }

// `spare_key` is where a damaged text goes when it's replaced.
pub table Shelf | key: Str  | spare_key: Str     | was_in_first_release: Bool {
  game          | "game"    | "game.unread"      | true
  rescues       | "rescues" | "rescues.replaced" | false
}

// The first release saved in `:local`. Its text is still read, and is never written.
pub const first_release_key = "your-pets-pet"

// Those whose latest save failed, until the player dismisses the notice.
var failures = Set<Shelf>()
pub live has_failed = not @failures.is_empty()

pub fn dismiss_failure() { @failures = Set() }

// What a crash took is put back a moment after the page opens. A write before then would make the
// older texts the latest, on both shelves.
pub var is_recovered = false
var is_overdue = false

// Presses are ignored meanwhile. If it takes too long they count, and fail to be saved.
pub live is_opening = not @is_recovered and not @is_overdue

// Stet doesn't say when it has put things back, but it does that before it reads any file. The docs
// don't promise this order, so test/crash.mjs checks it.
task await_recovery {
  _ = await Storage.get_file("none")
  @is_recovered = true
}

task lose_patience {
  run while not @is_recovered

  await sleep(800ms)
  @is_overdue = true
}

// Only `:unsent` outlasts a crash.
fn shelved_text(shelf: Shelf) -> Text? { Storage.get(:unsent, shelf.key) }

pub fn first_release_text(shelf: Shelf) -> Text? {
  if shelf.was_in_first_release { Storage.get(:local, first_release_key) } else { none }
}

// The first release's text counts only until there's a newer one.
pub fn read_text(shelf: Shelf) -> Text? { shelved_text(shelf) else first_release_text(shelf) }

// Returns false if the text couldn't be saved, and has the player told.
pub fn write_text(shelf: Shelf, text: Str, replaces_damage: Bool) -> Bool {
  is_saved = @is_recovered and store(shelf, text, replaces_damage)
  if is_saved { _ = @failures.swap_remove(shelf) } else { _ = @failures.add(shelf) }
  is_saved
}

fn store(shelf: Shelf, text: Str, replaces_damage: Bool) -> Bool {
  if replaces_damage and shelved_text(shelf) is some(damaged) {
    if not Storage.set(:unsent, shelf.spare_key, damaged) { return false }
  }

  Storage.set(:unsent, shelf.key, text)
}

// Every release writes each of a save's names and no others, so a text has to be just what its
// value would be written as, apart from spacing and order. A name that's added to a save will need
// more.
pub fn decode<T: Json>(text: Str) -> T? {
  value = try json.try_decode<T>(text)
  written = json.encode(value)
  if written == text or json.equals(written, text) { value } else { none }
}
