// The backdrop, from the sky down to the sea.
import ./geometry { runway_bottom, runway_top }
import ./landmarks

pub view Landscape(is_sun_up: Bool) {
  <g aria-hidden="true" class.sun-up={is_sun_up}>
    <Sky/>
    <Fields/>
    <Runway/>
    <Shore/>
    <landmarks.All/>
    <rect class="gloom" width="1000" height="720" fill="#2a2660"/>
  </g>
}

view Sky() {
  <linearGradient id="day" x2="0" y2="1">
    <stop offset="0" stop-color="#6fb6e6"/>
    <stop offset="1" stop-color="#fff0c9"/>
  </linearGradient>
  <linearGradient id="dawn" x2="0" y2="1">
    <stop offset="0" stop-color="#46558f"/>
    <stop offset="0.5" stop-color="#d58f9c"/>
    <stop offset="0.9" stop-color="#ffd39b"/>
  </linearGradient>
  <rect width="1000" height="230" fill="url(#day)"/>
  <rect class="dawn" width="1000" height="230" fill="url(#dawn)"/>
  <g class="sun" fill="#fff3c4">
    <circle cx="752" cy="186" r="78" opacity="0.14"/>
    <circle cx="752" cy="186" r="52" opacity="0.25"/>
    <circle cx="752" cy="186" r="32"/>
  </g>
  <path
    d="M30 62h130M75 47h120M490 52h110M530 67h130M830 84h120M800 69h100"
    stroke="#fff1e6"
    stroke-width="16"
    stroke-linecap="round"
    opacity="0.25"
  />
  <path d="M0 182q110-46 250-12t270 4 240 18 240-34v90H0z" fill="#8c86ad"/>
  <path d="M0 206q140-22 280-8t290 2 250 6 180-8v60H0z" fill="#5f8a83"/>
}

view Fields() {
  <linearGradient id="turf" x2="0" y2="1">
    <stop offset="0" stop-color="#8fb36b"/>
    <stop offset="1" stop-color="#5c9a5c"/>
  </linearGradient>
  <pattern id="tufts" width="170" height="74" patternUnits="userSpaceOnUse">
    <path
      d="M22 22l-3-6m3 6v-8m0 8l4-6M112 58l-3-6m3 6v-8m0 8l4-6"
      stroke="#4b8650"
      stroke-width="1.5"
      stroke-linecap="round"
      opacity="0.6"
    />
    <circle cx="70" cy="44" r="1.6" fill="#fdf3c0"/>
    <circle cx="146" cy="16" r="1.4" fill="#fff"/>
  </pattern>
  <rect y="222" width="1000" height="400" fill="url(#turf)"/>
  <rect y="270" width="1000" height="340" fill="url(#tufts)"/>
  <path d="M30 238h700l14 28H196l-22 108H62l40-108H12z" fill="#a5a7a6"/>
  <path d="M116 372l32-106q4-9 22-9h520" fill="none" stroke="#f1d26a" stroke-width="2"/>
}

view Runway() {
  <rect y={runway_top} width="1000" height={runway_bottom - runway_top} fill="#8d9296"/>
  <rect class="tarmac" y="372" width="1000" height="84" fill="#414857"/>
  <g stroke="#eceae0" opacity="0.75">
    <path d="M0 378h1000M0 450h1000" stroke-width="2"/>
    <path d="M100 414h900" stroke-width="4" stroke-dasharray="36 29"/>
    <path d="M40 385v60" stroke-width="56" stroke-dasharray="6 4.5"/>
  </g>
  for x in 10..1000 by 65 {
    <circle class="lamp" cx={x} cy="367" r="3"/>
    <circle class="lamp" cx={x} cy="461" r="3.5"/>
  }
}

view Shore() {
  <linearGradient id="sea" x2="0" y2="1">
    <stop offset="0" stop-color="#6cc0c0"/>
    <stop offset="1" stop-color="#2f7f9f"/>
  </linearGradient>
  <path d="M0 590q130-18 260 2t260-2 250 0 230-12v142H0z" fill="#47804e"/>
  <path d="M0 596q130-18 260 2t260-2 250 0 230-12v136H0z" fill="#ecd6a4"/>
  <path
    class="tide"
    d="M-20 708q230 6 330-34t290-44 420-12v120H-20z"
    fill="url(#sea)"
    stroke="#fbf8ec"
    stroke-width="6"
  />
  <path
    class="tide"
    d="M350 700q8-6 16 0t16 0M630 668q8-6 16 0t16 0 16 0M690 700q8-6 16 0t16 0M950 650q8-6 16 0t16 0"
    fill="none"
    stroke="#d9f3f0"
    stroke-width="2"
    stroke-linecap="round"
    opacity="0.7"
  />
}
