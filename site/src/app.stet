import ./art/room { Room }
import ./art/sock { Sock, SockDefinitions, face_for }
import ./rules/game { replay }
import ./words { mood_text, room_text }

view Page() {
  situation = replay([]).situations()[0]

  <main>
    <SockDefinitions/>
    <svg viewBox="0 0 800 380" role="img" aria-label={room_text(situation)}>
      <Room situation={situation}>
        <g transform="translate(380 348)">
          <Sock
            who={:argyle}
            face={face_for(situation.signal)}
            is_rumbling={situation.is_rumbling}
          />
        </g>
      </Room>
    </svg>
    <h2>"Argyle is {mood_text(situation)}."</h2>
  </main>
}
