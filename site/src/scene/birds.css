.ground { fill: var(--flock); fill-opacity: 0.4; stroke: var(--flock); stroke-width: 2.5; }
.alarm { fill: none; stroke: var(--flock); stroke-width: 3; opacity: 0; }

.size-badge { scale: var(--lettering); }
.size-badge circle { fill: var(--flock); stroke: var(--ink); stroke-width: 2; }
.size-badge text { fill: var(--ink); font-size: 17px; font-weight: 700; text-anchor: middle; }

@media (prefers-reduced-motion: no-preference) {
  .alarm { animation: alarm 2.2s ease-out infinite; }
  .fidget { animation: fidget 11s infinite; }
}

@keyframes alarm { 0% { opacity: 0.9; } 70%, 100% { opacity: 0; scale: 1.3 1.6; } }
@keyframes fidget { 0%, 5% { rotate: 0deg; } 2%, 3% { rotate: 28deg; } }
