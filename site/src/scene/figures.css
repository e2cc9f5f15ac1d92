.plumage, .wing { stroke: var(--ink); stroke-width: 0.8; stroke-linejoin: round; }
.plumage { fill: #fff; }
.wing { fill: var(--flock); }
