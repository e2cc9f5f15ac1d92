.plumage, .wing { stroke: var(--ink); stroke-width: 0.8; stroke-linejoin: round; }
.plumage { fill: #fff; }
.wing { fill: var(--flock); }

.size-badge { scale: var(--lettering); }
.size-badge circle { fill: var(--flock); stroke: var(--ink); stroke-width: 2; }
.size-badge text { fill: var(--ink); font-size: 17px; font-weight: 700; text-anchor: middle; }
