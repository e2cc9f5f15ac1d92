// The things that move. Each is drawn at the origin, facing right.

// A gull's wings take their color from the flock that it's drawn in.
pub view StandingGull() {
  <path d="M-1 0v-5M3 0v-5" stroke="#e8963c" stroke-width="1.3"/>
  <path d="M10-18l6 1.6-6 1.6z" fill="#f5b02e"/>
  <path class="plumage" d="M-13-12l15-2q0-7 5-7t4 7q1 10-9 10-8 0-15-8z"/>
  <path class="wing" d="M-15-13q12-3 19 0 1 6-6 6-6 0-13-6z"/>
  <circle cx="7.8" cy="-17.4" r="0.9" fill="#222838"/>
}

// `wingbeat` runs from -1, with the wings down, to 1.
pub view FlyingGull(wingbeat: F64) {
  <g transform="translate(0 -12)">
    <path class="wing" d="M-1 0l4-12-2-11q12 9 6 23z" transform="scale(1 {wingbeat})"/>
    <path d="M13-3l6 2-6 1.5z" fill="#f5b02e"/>
    <path class="plumage" d="M-16-2L6-3q7-4 8 2Q8 8-8 3l-8 1z"/>
    <path class="wing" d="M-5 0l-1-12-9-13Q5-18 5 0z" transform="scale(1 {wingbeat})"/>
  </g>
}

// This is seen from above, so it looks right whichever way it's turned.
pub view FlyingFalcon(wingbeat: F64) {
  <g fill="#8a5430" stroke="#f3e3c6" stroke-width="1.2" stroke-linejoin="round">
    <path
      d="M8 0q4-24-30-40Q-6-18-8 0q2 18-14 40Q12 24 8 0z"
      transform="scale(1 {0.8 + 0.25 * wingbeat})"
    />
    <path d="M19-2l6 2-6 2z" fill="#f5b02e" stroke="none"/>
    <path d="M-30-6l16 3Q20-11 21 0 20 11-14 3l-16 3z"/>
  </g>
}

pub view Falconer(has_falcon: Bool) {
  <ellipse rx="26" ry="6" fill="#222838" opacity="0.25"/>
  <path d="M-6-30v26M6-30v26" stroke="#54463c" stroke-width="9"/>
  <path
    d="M-6-13v11h3M6-13v11h5"
    fill="none"
    stroke="#23382f"
    stroke-width="9"
    stroke-linejoin="round"
  />
  <path
    d="M-10-56l-7 24M9-56l12 11 13-5"
    fill="none"
    stroke="#35564a"
    stroke-width="8"
    stroke-linecap="round"
    stroke-linejoin="round"
  />
  <path d="M-12-27v-28q0-7 12-7t12 7v28z" fill="#f58a2e"/>
  <path d="M-12-37h24M-6-61v24M6-61v24" stroke="#fff3c4" stroke-width="2.5"/>
  <path d="M28-48l10-3" stroke="#a9713f" stroke-width="11" stroke-linecap="round"/>
  <path d="M-6-74q-9 6-7 18" fill="none" stroke="#7a3f28" stroke-width="5" stroke-linecap="round"/>
  <circle cy="-70" r="8.5" fill="#efc19b"/>
  <circle cx="4" cy="-70" r="1" fill="#222838"/>
  <path d="M-9-73q0-9 9-9 7 0 9 6l6 3z" fill="#54463c"/>
  if has_falcon {
    <g class="perched-falcon" transform="translate(38 -56)">
      <path d="M-2-22q10-4 10 6 0 12-9 16z" fill="#f3e3c6"/>
      <path d="M-12 7l5-22q1-13 8-13 6 0 7 6l-5 3q1 11-5 17z" fill="#8a5430"/>
      <path d="M7-25q5 1 3 5l-3-1z" fill="#f5b02e"/>
      <circle cx="3.5" cy="-24" r="1.2" fill="#ffe09a"/>
    </g>
  }
}

pub view Plane() {
  <path d="M-8-18v14M52-18v14" stroke="#c5c9d3" stroke-width="3"/>
  <path d="M-8-3h.1M52-3h.1" stroke="#171b27" stroke-width="12" stroke-linecap="round"/>
  <path d="M-80-40l-8-40h16l28 38z" fill="#d6604d"/>
  <path d="M-86-44H44q14 0 22 12 18 4 18 10 0 8-26 8h-84q-30-6-60-24z" fill="#fbf6ea"/>
  <path d="M-68-28H78q6 3 6 6H-54z" fill="#d6604d"/>
  <path
    d="M-36-35h72"
    stroke="#35507a"
    stroke-width="6"
    stroke-linecap="round"
    stroke-dasharray="0.1 12"
  />
  <path d="M46-41q10 1 15 9H46z" fill="#35507a"/>
  <path d="M-92-44h30M-16-46h40" stroke="#c5c9d3" stroke-width="6" stroke-linecap="round"/>
  <path d="M4-49h24" stroke="#d6604d" stroke-width="11" stroke-linecap="round"/>
  <ellipse cx="36" cy="-49" rx="2.5" ry="19" fill="#e8ecf5" opacity="0.7"/>
}
