// A drawing of each resting place that's off the runway. In each, the gulls stand at the origin.
import ../rules/places { Place }
import ./geometry { spot }

pub view All() {
  for place in Place.all if not place.is_runway() {
    <g transform={spot(place).translation()}>
      match place {
        :hangar => <Hangar/>
        :tower => <Tower/>
        :terminal => <Terminal/>
        :cafe => <Cafe/>
        :windsock => <Windsock/>
        :radar => <Radar/>
        :clover => <Clover/>
        :hay => <Hay/>
        :dunes => <Dunes/>
        :jetty => <Jetty/>
        :rocks => <Rocks/>
        else => {}
      }
    </g>
  }
}

view Hangar() {
  <path d="M-100 90V28h200v62z" fill="#d5cfc0"/>
  <path d="M-106 38l34-56H72l34 56q-106-22-212 0z" fill="#a5544a"/>
  <path
    d="M-48-18l-22 49M-24-18l-11 46M0-18v45M24-18l11 46M48-18l22 49"
    stroke="#8a433d"
    stroke-width="2"
  />
  <path d="M-52 90V48H52v42z" fill="#3b4055"/>
  <path d="M-84 90V48h32v42zM52 90V48h32v42z" fill="#8c9ba3"/>
  <path
    d="M-40 63h80M-34 77h68M-9 87h.1M9 87h.1"
    stroke="#c9ad5a"
    stroke-width="4"
    stroke-linecap="round"
  />
  <path d="M-27 63v14M27 63v14M-9 87l6-10M9 87l-6-10" stroke="#c9ad5a" stroke-width="1.5"/>
  <circle cy="72" r="6" fill="#3b4055" stroke="#e0c56e" stroke-width="6"/>
}

view Tower() {
  <path d="M-27 150l6-84h42l6 84z" fill="#f0e8d8"/>
  <path d="M-22.5 88h45l1.3 18h-47.6z" fill="#d6604d"/>
  <path d="M9 66h12l6 84H11z" fill="#3b4055" opacity="0.13"/>
  <path d="M-8 150v-22H8v22z" fill="#3b4055"/>
  <path d="M-54 18H54L42 60h-84z" fill="#ffe09a"/>
  <path d="M-54 18l12 42M-20 18l4 42M20 18l-4 42M54 18L42 60" stroke="#4c5670" stroke-width="3"/>
  <rect x="-49" y="58" width="98" height="10" rx="3" fill="#4c5670"/>
  <path d="M-66 16l12-32H54l12 32z" fill="#6d7894"/>
  <path d="M-66 16H66v6H-66z" fill="#4c5670"/>
}

view Terminal() {
  <path d="M-108 80V20h216v60z" fill="#f0e8d8"/>
  <path d="M-116 18l18-36H98l18 36z" fill="#5c8791"/>
  <path d="M-116 18h232v7h-232z" fill="#416670"/>
  <path d="M-98 57h76M24 57h76" stroke="#ffd680" stroke-width="22" stroke-dasharray="22 4"/>
  <path d="M-13 80V50h26v30z" fill="#3b4055"/>
}

view Cafe() {
  <path d="M-66 74V18H66v56z" fill="#f3dfb8"/>
  <path d="M46-12v-20h13v20z" fill="#8a5545"/>
  <path d="M-78 24l18-42H60l18 42z" fill="#bd7650"/>
  <path d="M-54 68V50h66v18z" fill="#ffcb66"/>
  <path d="M30 74V48h20v26z" fill="#3f6e68"/>
  <path d="M-60 49h80" stroke="#fff8ea" stroke-width="10"/>
  <path d="M-60 49h80" stroke="#d6604d" stroke-width="10" stroke-dasharray="9"/>
  <path d="M62 76a15 15 0 0 1 14-22 14 14 0 0 1 20 22z" fill="#47804e"/>
}

view Windsock() {
  <ellipse rx="74" ry="24" fill="#a7c47c"/>
  <path d="M-74 8v-62" stroke="#f0e8d8" stroke-width="3.5" stroke-linecap="round"/>
  <path d="M-76-54l-48 11v8l48 1z" fill="#f2762e"/>
  <path d="M-86-51.7l-10 2.3v15l10 .2zM-106-47l-9 2v10.2l9 .2z" fill="#fff8ea"/>
}

view Radar() {
  <ellipse rx="74" ry="24" fill="#a7c47c"/>
  <path
    d="M76 16l8-28h18l8 28M80 2h26L84-12M80 2l30 14"
    fill="none"
    stroke="#b9503f"
    stroke-width="3"
    stroke-linejoin="round"
  />
  <circle cx="93" cy="-27" r="20" fill="#f0e8d8"/>
  <path
    d="M75-34h36M75-20h36M93-47q-16 20 0 40 16-20 0-40"
    fill="none"
    stroke="#c5bfb4"
    stroke-width="1.5"
  />
}

view Clover() {
  <path d="M-92 4q-6-24 40-26 50-14 100-2 48 4 44 28-4 20-60 22-110 6-124-22z" fill="#3f8552"/>
  <path
    d="M-80 0h.1M-68 14h.1M-66-13h.1M-38-18h.1M-30 4h.1M0-8h.1M12 12h.1M34-18h.1M42 2h.1M68-12h.1M66 15h.1M82 2h.1"
    stroke="#f3b9d3"
    stroke-width="6"
    stroke-linecap="round"
  />
}

view Hay() {
  <ellipse rx="84" ry="25" fill="#bfbd6a"/>
  for x in [-86, 88] {
    <g transform="translate({x} -8)">
      <rect x="-14" y="-17" width="38" height="34" rx="14" fill="#c9993f"/>
      <ellipse cx="-4" rx="15" ry="17" fill="#edc968"/>
      <path
        d="M-4 0q5-2 3-6-9-5-11 6 2 12 12 9 8-5 5-15"
        fill="none"
        stroke="#c9993f"
        stroke-width="2"
      />
    </g>
  }
}

view Dunes() {
  <path d="M-130 22Q-70-26 0-24t116 42Q0 40-130 22z" fill="#d9b97e"/>
  <path
    d="M-84 6l-9-20m9 20l-1-26m1 26l8-21M-104 16l-7-15m7 15l3-19M80 4l-7-20m7 20l2-25m-2 25l11-18"
    stroke="#7d9450"
    stroke-width="2.5"
    stroke-linecap="round"
  />
}

view Jetty() {
  <path d="M-64 18v22M64 18v22M0 18v22" stroke="#5c4234" stroke-width="8" stroke-linecap="round"/>
  <path d="M-16-62h32l4 44h44l8 38H-72l8-38h44z" fill="#a97d56"/>
  <path
    d="M-17-51h34M-18-40h36M-19-29h38M-20-18h40M-66-8H66M-68 2H68M-70 11H70M-72 20H72"
    stroke="#7d5a3f"
    stroke-width="2"
  />
  <path d="M84 22h58l-10 15H92z" fill="#d6604d"/>
  <path d="M66 24q10 8 18-2h58" fill="none" stroke="#fff8ea" stroke-width="2.5"/>
}

view Rocks() {
  <ellipse cy="28" rx="104" ry="16" fill="#d9f3f0" opacity="0.5"/>
  <path d="M-86 28l14-32 28-16h84l32 14 14 36-70 10z" fill="#5d6373"/>
  <path d="M-72-4l28-16h84l32 14-16 24H-52z" fill="#878c99"/>
  <path d="M76 38l8-20 18 2 8 18zM-112 34l10-14 14 4 2 12z" fill="#737988"/>
}
