// A round is settled all at once, and then shown one sock at a time.
const beat = 1.1s

// How many of the youngest socks are still waiting for their turn on the stage.
pub var turns_hidden = 0
pub live is_running = @turns_hidden > 0

pub action start(family_size: Int) {
  restart if running

  @turns_hidden = family_size - 1
  while @turns_hidden > 0 {
    await sleep(beat)
    @turns_hidden -= 1
  }
}

pub fn skip_ahead() {
  start.stop()
  @turns_hidden = 0
}
