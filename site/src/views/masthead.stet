import icons { Icon }
import widgets/dialog
import ../rescuing
import ../session
import ../showing
import ./patience { PatienceSwitch }

pub live is_asking_to_start_over = ask_to_start_over.running

// Rescues is one button in both modes, so that the list can hand the focus back to it.
pub view Masthead() {
  <header class="masthead">
    <hgroup>
      <h1>"Your Pet's Pet"</h1>
      <p>"Look after a sock. It's taking notes."</p>
    </hgroup>
    <div class="row">
      if showing.mode == :own_game { <PatienceSwitch/> }
      <button class="ghost small" on.click={rescuing.open_list()}>
        <Icon name={icons.life_buoy}/>"Rescues"
      </button>
      if showing.mode == :rescue {
        <button class="ghost small" on.click={rescuing.open(none)}>
          <Icon name={icons.arrow_left}/>"Back to my socks"
        </button>
      } else {
        <button class="ghost small" on.click={ask_to_start_over()}>
          <Icon name={icons.rotate_ccw}/>"Start over"
        </button>
      }
    </div>
  </header>
}

action ask_to_start_over() {
  skip if running

  detail = "You'll be back to one sock, with no memories and no habits."
  if await dialog.confirm(
    "Put them all in the wash?",
    detail: detail,
    accept: "Wash them",
    is_destructive: true,
  ) {
    session.start_over()
  }
}
