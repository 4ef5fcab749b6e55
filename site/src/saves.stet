// The texts that the game and the rescues are saved as. These aren't in a `storage.slot`, since one
// that has failed to save stops hearing other tabs.

// `spare_key` is where a damaged text goes when it's replaced.
pub table Shelf | key: Str  | spare_key: Str {
  game          | "game"    | "game.unread"
  rescues       | "rescues" | "rescues.replaced"
}

// Those whose latest save failed, until the player dismisses the notice.
var failures = Set<Shelf>()
pub live has_failed = not @failures.is_empty()

pub fn dismiss_failure() { @failures = Set() }

// Only `:unsent` outlasts a crash.
pub fn read_text(shelf: Shelf) -> Text? { Storage.get(:unsent, shelf.key) }

// Returns false if the text couldn't be saved, and has the player told.
pub fn write_text(shelf: Shelf, text: Str, replaces_damage: Bool) -> Bool {
  is_saved = (not replaces_damage or keep_spare(shelf)) and Storage.set(:unsent, shelf.key, text)
  if is_saved { _ = @failures.swap_remove(shelf) } else { _ = @failures.add(shelf) }
  is_saved
}

fn keep_spare(shelf: Shelf) -> Bool {
  Storage.set(:unsent, shelf.spare_key, read_text(shelf) else return true)
}
