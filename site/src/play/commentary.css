.commentary { display: grid; gap: 3px; align-content: center; min-height: var(--strip-height); padding: 4px 16px; }
p { display: flex; justify-content: space-between; gap: 10px; margin: 0; color: #b9c2dd; font-size: 0.9rem; }
strong { color: var(--foreground); }

.tally { color: var(--runway); white-space: nowrap; }
.tally.clear { color: #9df0a8; font-weight: 700; }

.chain { display: flex; flex-wrap: wrap; gap: 1px 6px; margin: 0; padding: 0; list-style: none; font-size: 0.85rem; }
.chain li { margin: 0; white-space: nowrap; }
.chain .runway { color: var(--runway); }
.bump { color: #9ba7c9; font-style: italic; }

.touch-only { display: none; }

@media (hover: none), (pointer: coarse) {
  .touch-only { display: block; }
  .mouse-only { display: none; }
}

/* Here the roster is under the strip, and mustn't move between two taps, whatever the strip holds. */
@media (max-width: 900px) {
  .commentary { height: var(--strip-height); overflow-y: auto; align-content: safe center; }
}

@media (max-width: 600px), (max-height: 480px) and (min-aspect-ratio: 4/3) {
  .commentary { padding-inline: var(--gutter); }
  p, .chain { font-size: 0.78rem; }
}
