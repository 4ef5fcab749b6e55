import ../saving/shelves

// This is at the foot of the window, so that it's seen wherever the page has been scrolled to.
pub view UnsavedNotice() {
  if shelves.has_failed {
    <p class="unsaved" role="alert">
      <span>"Your changes couldn't be saved on this device."</span>
      " "
      <button class="link" on.click={shelves.dismiss_failure()}>"Dismiss"</button>
    </p>
  }
}
