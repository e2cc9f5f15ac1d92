.token {
  display: inline-grid;
  place-items: center;
  flex: none;
  width: 1.65em;
  height: 1.65em;
  border-radius: 50%;
  color: var(--ink);
  font-weight: 700;
  line-height: 1;
}

.feathers { display: inline-flex; gap: 0.1em; color: #4d5a80; }
.feathers :global(svg) { display: block; width: 1em; height: 1em; }
.earned { color: var(--runway); }

/* Here every feather is given the same color. */
@media (forced-colors: active) {
  .feathers > :not(.earned) { opacity: 0.25; }
  .earned :global(svg) { fill: currentColor; }
}
