// The laundry room, which is 800 units wide and 380 tall.
import ../rules/situation { Situation }

pub view Room(situation: Situation, children: view()) {
  <g class="room" class.is-dark={situation.is_dark} class.is-stormy={situation.is_stormy}>
    <rect class="wall" width="800" height="380"/>
    <path class="wallpaper" d="M0 150h800"/>
    <rect class="floor" y="306" width="800" height="74"/>
    <rect class="skirting" y="294" width="800" height="14"/>
    <ellipse class="rug" cx="430" cy="348" rx="355" ry="27"/>
    <ellipse class="rug-stitch" cx="430" cy="348" rx="335" ry="20"/>
    <WashingLine/>
    <g transform="translate(585 22)"><RoomWindow situation={situation}/></g>
    children()
  </g>
}

view WashingLine() {
  <g class="washing">
    <path class="cord" d="M-5 12Q250 56 520-4"/>
    <path fill="#f5b8b0" d="M62 22l52 5 14 17-12 8-6-7-3 33-44-4 3-33-8 6-10-10Z"/>
    <path fill="#b5d3ec" d="M168 29l46 1 4 36-21 1-6-18-7 18-21-2Z"/>
    <path fill="#c5dfb0" d="M376 20l40-6 7 50-40 6Z"/>
    <path class="pegs" d="M68 17v11M108 21v11M174 24v11M208 25v11M382 14v11M410 10v11"/>
  </g>
}

// The window is 180 units wide, and shows everything about a situation that isn't the sock's own.
pub view RoomWindow(situation: Situation) {
  <g class="window" class.is-dark={situation.is_dark} class.is-stormy={situation.is_stormy}>
    <rect class="sky" width="180" height="132" rx="12"/>
    if situation.is_dark {
      <path class="moon" d="M48 14a21 21 0 1 0 17 30a18 18 0 0 1-17-30Z"/>
      <path class="stars" d="M112 22h.1M150 40h.1M128 52h.1M24 84h.1M66 104h.1M160 92h.1"/>
    } else {
      <circle class="sun" cx="42" cy="35" r="19"/>
    }
    if situation.is_stormy {
      <g class="storm">
        <path
          class="rain"
          d="M28 62l-12 64M52 62l-12 64M100 62l-12 64M128 62l-12 64M160 62l-12 64"
        />
        <path class="bolt" d="M66 56l-14 34h13l-8 30 27-40h-14l12-24Z"/>
        <path
          class="cloud"
          d="M32 64a13 13 0 0 1 14-20a22 22 0 0 1 36-14a27 27 0 0 1 50 2a19 19 0 0 1 26 32Z"
        />
      </g>
    }
    <rect class="frame" width="180" height="132" rx="12"/>
    <path class="bars" d="M90 0v132"/>
    <rect class="sill" x="-12" y="128" width="204" height="12" rx="5"/>
    if situation.has_cat { <g transform="translate(132 130)"><Cat/></g> }
  </g>
}

view Cat() {
  <g class="cat">
    <path class="tail" d="M20-6q22 6 16 30t10 26"/>
    <path class="fur" d="M-26 0q-8-34 10-52h30q20 18 13 52Z"/>
    <path class="fur" d="M-25-66l-1-28 17 13q8-2 16 0l17-13-1 28q2 24-24 24t-24-24Z"/>
    <path class="bib" d="M-10-40q9 5 18 0q1 18-9 25q-10-7-9-25Z"/>
    <path class="cat-eyes" d="M-19-66q7-7 13 0q-6 7-13 0ZM4-66q7-7 13 0q-6 7-13 0Z"/>
    <path class="slits" d="M-12.5-69v6M10.5-69v6"/>
    <path class="whiskers" d="M-3-57h4M-14-55l-20-2M-14-52l-19 5M12-55l20-2M12-52l19 5"/>
  </g>
}
