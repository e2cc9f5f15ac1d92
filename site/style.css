@import "stet/look";

@palette { color: #f0b445; gray: cool }

:root {
  --font-heading: "Iowan Old Style", "Palatino Linotype", Palatino, Georgia, serif;
  --ink: #1c2233;
  --night: #141a2b;
  --panel: #1e263c;
  --raised: #2b3553;
  --rule: #3b4769;
  --runway: #ffd95e;
}

html, body { background: var(--night); }

h1, h2, h3 { font-family: var(--font-heading); }

/* A second tap on a button is a move in the game, and mustn't zoom the page. */
button { touch-action: manipulation; }

/* Stet's notices are outside .page, and have colors of their own. */
.page button:not(.plain, .primary, .ghost) { background: var(--raised); }
.page button:not(.plain, .primary, .ghost):enabled:hover { background: var(--rule); }

dialog { border: 1px solid var(--rule); background: var(--panel); }
dialog header { display: flex; align-items: center; gap: 12px; }
dialog h2 { font-size: 1.7rem; font-weight: 400; }
dialog header h2 { margin: 0 auto 0 0; }
dialog.confirm { overflow-wrap: anywhere; }
