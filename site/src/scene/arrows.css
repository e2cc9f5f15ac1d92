.edge, .dashes { fill: none; stroke-linecap: round; stroke-linejoin: round; }
.edge { stroke: var(--ink); stroke-width: calc(10px * var(--lettering)); opacity: 0.7; }
.dashes { stroke: var(--flock); stroke-width: calc(5px * var(--lettering)); stroke-dasharray: 12 10; }
.head { fill: var(--flock); stroke: var(--ink); stroke-width: 2.5; stroke-linejoin: round; }

@media (prefers-reduced-motion: no-preference) {
  .dashes { animation: march 0.6s linear 10; }
}

@keyframes march { to { stroke-dashoffset: -22; } }
