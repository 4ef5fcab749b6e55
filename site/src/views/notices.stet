// What the player is told when a save can't be read or written.
import ../rescuing
import ../saving/shelves
import ../session

pub view DamagedGameNotice() {
  if session.is_save_damaged {
    <div class="alert warning" role="alert">
      "Your saved game couldn't be read. If you play on, this game takes its place."
    </div>
  }
}

pub view DamagedRescuesNotice() {
  if rescuing.is_save_damaged {
    <div class="alert warning" role="alert">
      "Your saved rescues couldn't be read, so they've started afresh."
    </div>
  }
}

// This is at the foot of the window, so that it's seen wherever the page has been scrolled to.
pub view UnsavedNotice() {
  if shelves.has_failed {
    <p class="unsaved" role="alert">
      <span>"Your changes couldn't be saved on this device."</span>
      " "
      <button class="link" on.click={shelves.dismiss_failure()}>"Dismiss"</button>
    </p>
  }
}
