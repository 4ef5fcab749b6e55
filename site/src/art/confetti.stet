import ../cast { Character }

// A shower of spare buttons, across the whole room.
pub view Confetti() {
  for at in 0..32 {
    <g transform="translate({12 + at * 25} {at * 137 % 300})">
      <g class="spare" style.animation-delay="{-(at * 730 % 3000)}ms">
        <circle r={6 + at % 3} fill={Character.all[at % Character.all.size].color}/>
        <path d="M-2 0h.1M2 0h.1"/>
      </g>
    </g>
  }
}
