.dawn, .gloom, .sun { transition: opacity 2.5s, translate 2.5s; }
.gloom { opacity: 0.07; }
.lamp { fill: #ff7a59; stroke: #ff7a5955; stroke-width: 7; transition: fill 0.6s, stroke 0.6s; }

.sun-up .dawn, .sun-up .gloom { opacity: 0; }
.sun-up .sun { translate: 0 -95px; }
.sun-up .lamp { fill: #b6ffb0; stroke: #8dff9066; }

@media (prefers-reduced-motion: no-preference) {
  .tide { animation: tide 4s ease-in-out infinite alternate; }
}

@keyframes tide { to { translate: 6px 5px; } }
