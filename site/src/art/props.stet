// The things that stand for each kind of care. Each is centered on the origin, and 48 units across.
import ../rules/situation { Care }

pub view Prop(care: Care) {
  <g class="prop" data-care={care.name}>
    match care {
      :feed => {
        <path fill="#e2a85f" d="M6-19a20 20 0 1 0 13 14a7 7 0 0 1-7-6a7 7 0 0 1-6-8Z"/>
        <path stroke-width="5" d="M-7-8h.1M-10 5h.1M1 1h.1M0 12h.1M10 6h.1"/>
      }
      :cuddle => <path fill="#f2698a" d="M0 19C-34-4-14-30 0-10C14-30 34-4 0 19Z"/>
      :play => {
        <path d="M10 15q8 7 13 1"/>
        <circle cx="-1" r="18" fill="#7cc576"/>
        <path
          stroke-width="1.6"
          d="M-15-11q18 4 27 23M-7-17q16 5 23 20M-19-2q15 4 23 19M-9 2l-6 9M-3 8l-5 8"
        />
      }
      :tuck_in => {
        <rect x="-20" y="-9" width="17" height="12" rx="5" fill="#fffdf7"/>
        <path fill="#7b9be6" d="M-20 3h14v-9h19q8 0 8 8v10h-41Z"/>
        <path stroke-width="3.5" d="M-21-14v32M21 2v16"/>
        <path stroke-width="1.6" fill="#ffd34d" d="M8-23a6.5 6.5 0 1 0 6 9a6 6 0 0 1-6-9Z"/>
      }
      :nothing => {
        <circle r="18" fill="#eee7df" stroke-dasharray="4 5.4"/>
        <path stroke-width="4.5" d="M-8 0h.1M0 0h.1M8 0h.1"/>
      }
    }
  </g>
}

pub view PropIcon(care: Care) {
  <svg class="prop-icon" viewBox="-24 -24 48 48" aria-hidden="true"><Prop care={care}/></svg>
}

// The player is a mitten at the origin, on a sleeve that comes in from the left.
pub view Mitten() {
  <g class="prop mitten">
    <path fill="#fff3df" d="M-52-20q10 0 16-16q10-18 20-7q4 7-3 21q40-3 40 22t-42 23h-31Z"/>
    <rect x="-460" y="-29" width="400" height="60" fill="#5877b8"/>
    <rect x="-460" y="-29" width="400" height="60" fill="url(#knit)"/>
    <rect x="-68" y="-31" width="24" height="64" rx="9" fill="#d7e2ff"/>
  </g>
}

// The sitter is a rubber glove, in the same place as the mitten.
pub view RubberGlove() {
  <g class="prop glove">
    <rect x="-460" y="-25" width="400" height="52" fill="#8a6bbf"/>
    <path
      fill="#ffd34d"
      d="M-72-32l30 13q8-2 14-18q7-14 16-7q4 6-3 22h34a5.5 5.5 0 0 1 0 11h8a5.5 5.5 0 0 1 0 11h-4a5.5 5.5 0 0 1 0 11h-10a5.5 5.5 0 0 1 0 11h-55l-30 12Z"
    />
    <path d="M19-11h-21M23 0h-25M13 11h-15M-62-27v56"/>
  </g>
}
