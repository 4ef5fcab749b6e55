import ../cast { character }
import ../rules/family { Memory }
import ./props { Mitten, Prop, RubberGlove }
import ./room { RoomWindow }
import ./sock { Sock, face_for }

// A small picture of one memory, with the sock in `generation` and whoever was caring for it.
pub view Snapshot(generation: Int, memory: Memory) {
  situation = memory.example.situation

  <svg class="snapshot" class.is-dark={situation.is_dark} viewBox="0 0 220 150" aria-hidden="true">
    <rect class="wall" width="220" height="150"/>
    <rect class="floor" y="126" width="220" height="24"/>
    <g transform="translate(136 7) scale(0.41)"><RoomWindow situation={situation}/></g>
    if generation == 0 {
      <g transform="translate(52 92) scale(0.6)">
        if memory.giver == :sitter { <RubberGlove/> } else { <Mitten/> }
      </g>
    } else {
      <g transform="translate(40 140) scale(0.52)">
        <Sock who={character(generation - 1)} face={:calm}/>
      </g>
    }
    <g transform="translate(142 142) scale(0.4)">
      <Sock
        who={character(generation)}
        face={face_for(situation.signal)}
        is_rumbling={situation.is_rumbling}
      />
    </g>
    <g transform="translate(94 104) scale(0.75)"><Prop care={memory.example.care}/></g>
  </svg>
}
