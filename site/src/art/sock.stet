// A sock stands on the origin and faces right. At full scale it's about 200 units tall.
import ../cast { Character }
import ../rules/needs { is_met }
import ../rules/situation { Example, Signal }

pub type Face = crying | yawning | fidgeting | humming | happy | asleep | grumpy | calm

pub table face_for(signal: Signal) -> Face {
  :crying    => :crying
  :yawning   => :yawning
  :fidgeting => :fidgeting
  :humming   => :humming
}

pub fn face_after(example: Example) -> Face {
  if is_met(example) {
    return if example.care == :tuck_in { :asleep } else { :happy }
  }

  // The wrong care changes nothing, unless the sock was content until it was bothered.
  if example.situation.signal == :humming { :grumpy } else { face_for(example.situation.signal) }
}

const outline = "M-38 0C-34-40-36-80-46-120C-58-165-35-198 5-196C35-195 60-184 78-172"
  + "C102-156 96-116 68-111C55-109 42-109 36-101C30-80 34-40 38 0Z"

// Every sock on the page refers to these, so draw them once.
pub view SockDefinitions() {
  <svg class="definitions" aria-hidden="true">
    <defs>
      <clipPath id="sock-shape"><path d={outline}/></clipPath>
      <pattern id="knit" width="9" height="7" patternUnits="userSpaceOnUse">
        <path class="stitch" d="M0 0L4.5 6L9 0"/>
      </pattern>
    </defs>
  </svg>
}

pub view Sock(who: Character, face: Face, is_rumbling: Bool = false) {
  <g class="sock is-{face.name}" data-sock={who.name} data-face={face.name}>
    <ellipse class="shadow" cx="2" rx="58" ry="9"/>
    <g class="figure">
      <path class="arm back" d="M-34-78q-24 2-30 26"/>
      <path class="arm front" d="M32-78q24 2 30 26"/>
      <Knitting who={who}/>
      <Eyes face={face}/>
      <Mouth face={face}/>
      if is_rumbling {
        <g class="rumble">
          <ellipse cy="-56" rx="26" ry="21"/>
          <path d="M-17-56q4-13 8.5 0t8.5 0t8.5 0t8.5 0"/>
          <text x="48" y="-18" transform="rotate(-10 48 -18)">"grrr"</text>
        </g>
      }
    </g>
    <Flourish face={face}/>
  </g>
}

// A sock that keeps still, to go beside its name.
pub view Portrait(who: Character) {
  <svg class="portrait" viewBox="-62 -204 166 210" aria-hidden="true">
    <Knitting who={who}/>
    <Eyes face={:calm}/>
    <Mouth face={:calm}/>
  </svg>
}

view Knitting(who: Character) {
  <path d={outline} fill={who.color}/>
  <g clip-path="url(#sock-shape)" fill={who.trim}>
    <circle cx="-56" cy="-176" r="34"/>
    <circle cx="104" cy="-144" r="32"/>
    match who {
      :argyle => {
        <path d="M-20-98l20 34-20 34-20-34ZM20-98l20 34-20 34-20-34Z"/>
        <path class="thread" d="M-40-98l44 75M0-98l44 75M0-98l-44 75M40-98l-44 75"/>
      }
      :bobbin => <path d="M-50-104h100v13h-100ZM-50-77h100v13h-100ZM-50-50h100v13h-100Z"/>
      :tuft => {
        for (x, y) in [(-26, -112), (12, -92), (-22, -72), (22, -56), (-8, -38)] key x {
          <circle cx={x} cy={y} r="9"/>
        }
      }
      :lint => <path d="M-45-80l15-14 15 14 15-14 15 14 15-14 15 14v22l-15-14-15 14-15-14-15 14-15-14-15 14Z"/>
    }
  </g>
  <path class="edge" d={outline} fill="url(#knit)"/>
  <rect class="edge" x="-43" y="-24" width="86" height="25" rx="9" fill={who.trim}/>
  <path
    class="ribs"
    d="M-30-18v13M-18-18v13M-6-18v13M6-18v13M18-18v13M30-18v13"
    stroke={who.color}
  />
}

view Eyes(face: Face) {
  <ellipse class="cheek" cx="-15" cy="-139" rx="11" ry="7"/>
  if face is :yawning | :asleep {
    <path class="line" d="M-12-166q13 13 26 0M33-167q10 11 21 0"/>
  } else {
    <g transform="translate(0 -164)"><ButtonEye/></g>
    <g transform="translate(43 -165) scale(0.8) rotate(30)"><ButtonEye/></g>
  }
  if face == :crying { <path class="line" d="M-16-181l22-7M37-185l17 6"/> }
  if face == :grumpy { <path class="line" d="M-12-187l26 9M32-177l21-7"/> }
}

view ButtonEye() {
  <circle class="eye" r="14"/>
  <circle class="pupil" r="9.5"/>
  <path class="button-holes" d="M-3-3h.1M3-3h.1M-3 3h.1M3 3h.1"/>
}

view Mouth(face: Face) {
  match face {
    :crying => <path class="open" d="M6-120q2-24 20-24t20 24q-20-6-40 0Z"/>
    :yawning => <ellipse class="open yawn" cx="26" cy="-133" rx="14" ry="17"/>
    :fidgeting => <path class="line" d="M6-130l8-6 8 6 8-6 8 6 8-6"/>
    :humming | :asleep | :calm => <path class="line" d="M13-135q12 11 25 0"/>
    :happy => <path class="open" d="M5-141q21 4 42 0q-3 22-21 22t-21-22Z"/>
    :grumpy => <path class="line" d="M10-126q15-15 31 0"/>
  }
}

view Flourish(face: Face) {
  match face {
    :crying => {
      <path class="tear" d="M-8-152q-14 22 0 22t0-22Z"/>
      <path class="tear later" d="M56-154q-14 22 0 22t0-22Z"/>
      <text class="noise" x="-104" y="-190" transform="rotate(-14 -104 -190)">"waah"</text>
    }
    :yawning => <text class="noise" x="-104" y="-190" transform="rotate(-14 -104 -190)">
      "yaawn"
    </text>
    :fidgeting => <path
      class="shiver"
      d="M-68-170q-9 22 0 44M-82-162q-6 14 0 28M108-168q9 22 0 44M122-160q6 14 0 28"
    />
    :humming => <text class="noise drift" x="84" y="-186">"♪ ♫"</text>
    :asleep => <text class="noise drift" x="84" y="-186">"z Z"</text>
    :happy => <path
      class="sparkle drift"
      d="M96-204l4 11 11 4-11 4-4 11-4-11-11-4 11-4ZM-70-196l3 7 7 3-7 3-3 7-3-7-7-3 7-3Z"
    />
    :grumpy => <text class="noise" x="84" y="-182">"?!"</text>
    :calm => {}
  }
}
