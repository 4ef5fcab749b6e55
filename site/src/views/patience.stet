// The pet doesn't wait forever. If the player lets its patience run out, that's an example too.
import storage
import ../session

const patience_seconds = 20

live waits_forever = storage.slot("waits-forever", false)

// This outlasts the view, so that after a rescue the clock goes on from where it was.
var seconds_left = patience_seconds

task rewind {
  restart on session.current.phase

  @seconds_left = patience_seconds
}

// A length of yarn, which unravels for as long as it's drawn.
pub view Patience(is_paused: Bool) {
  // Only the player's own move may replace a damaged save, so the clock waits for that.
  live is_limited =
    session.is_player_here and not @waits_forever.value and not session.is_save_damaged

  task unravel {
    run while @is_limited and not is_paused

    while @seconds_left > 0 {
      await sleep(1s)
      if Window.is_visible() { @seconds_left -= 1 }
    }

    session.let_moment_pass()
  }

  if @is_limited {
    <div class="patience" class.is-short={@seconds_left <= 5}>
      <span role="timer">
        "Argyle will wait {@seconds_left} s. Doing nothing is an example too."
      </span>
      <div class="track">
        <div class="yarn" style.width="{@seconds_left * 100 / patience_seconds}%"></div>
      </div>
    </div>
  }
}

fn set_waits_forever(is_on: Bool) { @waits_forever.set(is_on) }

pub view PatienceSwitch() {
  <label>
    <input
      type="checkbox"
      role="switch"
      checked={@waits_forever.value}
      on.change={set_waits_forever(checked)}
    />
    "No hurry"
  </label>
}
