.caption { margin: 0; color: var(--runway); font-size: 0.72rem; letter-spacing: 0.08em; text-transform: uppercase; }

/* This keeps its room once it has gone, so that the roster doesn't move. */
.picked-up { width: 100%; margin: 0; color: #9df0a8; font-size: 0.85rem; }
.gone { visibility: hidden; }

.controls { display: flex; flex-wrap: wrap; align-items: center; gap: 6px; }
.controls button { font-size: 0.875rem; }
.extras { --gap: 6px; }
.extras > :global(button) { font-size: 0.875rem; }
.score { display: flex; gap: 16px; margin: 0 auto 0 0; }
dt { color: #9ba7c9; font-size: 0.68rem; letter-spacing: 0.08em; text-transform: uppercase; }
dd { margin: 0; font-size: 1.5rem; font-weight: 700; line-height: 1; }
dd.over { color: #ff9d8f; }

.clearance {
  display: flex;
  flex-wrap: wrap;
  align-items: center;
  justify-content: center;
  gap: 8px 18px;
  min-height: var(--strip-height);
  padding: 10px 18px;
  background: linear-gradient(100deg, #23544a, var(--panel) 80%);
}

.award { display: grid; justify-items: center; font-size: 2rem; }
.award :global(.tally) { font-size: 0.75rem; }
.verdict { flex: 1 1 11rem; }
h3 { margin: 0; font-size: 1.45rem; font-weight: 400; }
.verdict p { margin: 0; color: #cfe0df; }

@media (prefers-reduced-motion: no-preference) {
  .award { animation: award 0.7s cubic-bezier(0.3, 1.8, 0.5, 1); }
}

@keyframes award { from { scale: 0; rotate: -30deg; } }

@media (max-width: 900px) {
  .controls button { padding-inline: 9px; }
}

@media (max-width: 400px) {
  .controls :global(svg) { display: none; }
  .award { font-size: 1.4rem; }
  .verdict p { font-size: 0.875rem; }
}

/* This is a phone on its side. */
@media (max-height: 480px) and (min-aspect-ratio: 4/3) {
  .controls button { padding-inline: 9px; }
  .controls :global(svg) { display: none; }
  .clearance { gap: 2px 18px; padding-block: 2px; }
  .award { font-size: 1.4rem; }
}
