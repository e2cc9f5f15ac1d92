@import "stet/look";

@palette { color: #f0b445; gray: cool }

:root {
  --font-heading: "Iowan Old Style", "Palatino Linotype", Palatino, Georgia, serif;
  --ink: #1c2233;
  --night: #141a2b;
  --panel: #1e263c;
  --rule: #36415f;
  --runway: #ffd95e;
}

body { background: var(--night); }
