// How a tab keeps a save, which is the same for the game and the rescues. Their differences are
// all in their `Contents` and their `Shelf`. This isn't a `storage.slot`, since one that has failed
// to save stops hearing other tabs.
import storage
import ./shelves { Shelf, first_release_key, first_release_text, read_text, write_text }

pub trait Contents {
  encode(self) -> Text uses nothing

  // Takes up a saved text, or starts afresh if there's none. For a damaged text it returns false,
  // and is left as whatever should stand in for that.
  load(edit self, text: Text?) -> Bool uses nothing
}

// `value` includes any play that there was no room to save.
pub data Held<T> { value: T, is_damaged: Bool }

// A tab that opens on a damaged save falls back on the first release's, if that can be read.
fn open<T: Contents>(shelf: Shelf, take value: T, text: Text?) -> Held<T> {
  is_damaged = not value.load(text)
  if is_damaged { _ = value.load(first_release_text(shelf)) }
  Held { value, is_damaged }
}

// `on.outside_change` runs when the copy has caught up with a text that this tab didn't write.
pub helper tab_copy<T: Contents + Copy + Owned>(shelf: Shelf, fresh: T, on.outside_change) {
  // What was saved when this tab last read or wrote it.
  var known_text: Text? = read_text(shelf)

  // Readers go straight to this, since a live value in between would copy the game at each move.
  pub var held: Held<T> = open(shelf, fresh, @known_text)

  live other_tabs = storage.watch(shelf.key, on.outside_change: catch_up())

  live first_release_tabs = storage.watch(
    first_release_key,
    on.outside_change: if shelf.was_in_first_release { catch_up() },
  )

  // Adds a press to the latest save, and returns whether the press counts, even if there's no room
  // to save it. `add` returns false if that save isn't the one that the player was looking at. Nor
  // does a press count over damage that the player hadn't been told of.
  pub fn record(add: pure fn(edit T) -> Bool) -> Bool {
    if shelves.is_opening { return false }
    was_told = @held.is_damaged
    catch_up()
    if (@held.is_damaged and not was_told) or not add(edit @held.value) { return false }
    write()
    true
  }

  // Erases the latest save, whether or not the player has seen it. Returns whether the press
  // counts.
  pub fn erase() -> Bool {
    if shelves.is_opening { return false }

    // If there's damage that this tab hasn't heard of, a copy of that still has to be kept.
    catch_up()
    @held.value = fresh
    write()
    true
  }

  // Takes up whatever has been saved elsewhere, in place of any play that this tab failed to save.
  // A tab that was frozen may not have heard of that.
  fn catch_up() {
    text = read_text(shelf)
    if text == @known_text { return }
    is_readable = @held.value.load(text)
    @held.is_damaged = not is_readable
    @known_text = text
    on.outside_change()
  }

  fn write() {
    text = @held.value.encode()
    if not write_text(shelf, text, replaces_damage: @held.is_damaged) { return }
    @known_text = text
    @held.is_damaged = false
  }
}
