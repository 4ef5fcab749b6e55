import ./art/sock { SockDefinitions }
import ./session
import ./views/controls { Controls }
import ./views/stage { Stage }
import ./words { hour_names }

view Page() {
  <div class="page light">
    <SockDefinitions/>
    <Masthead/>
    <main>
      <div class="column">
        <section class="patch playroom" aria-label="The laundry room">
          <p class="clock">"Day {session.current.day} · {time_of_day()}"</p>
          <Stage situations={session.current.situations()} round={session.round}/>
          <Controls/>
        </section>
      </div>
    </main>
  </div>
}

view Masthead() {
  <header class="masthead">
    <hgroup>
      <h1>"Your Pet's Pet"</h1>
      <p>"Look after a sock. It's taking notes."</p>
    </hgroup>
  </header>
}

fn time_of_day() -> Text {
  match session.current.phase {
    :bedtime | :pretending => "Make-believe"
    else => hour_names[session.current.hour]
  }
}
