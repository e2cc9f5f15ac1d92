.roster { display: grid; gap: 4px; margin: 0; padding: 0; list-style: none; }
li { margin: 0; }

.entry {
  display: grid;
  grid-template-columns: auto 1fr;
  gap: 1px 10px;
  align-items: center;
  width: 100%;
  padding: clamp(4px, 2.5vh - 14px, 10px) 10px;
  border: 1px solid transparent;
  border-radius: 10px;
  background: var(--panel);
  line-height: 1.3;
}

.aimed .entry { border-color: var(--flock); background: var(--raised); }

.size { grid-row: span 2; font-size: 1.05rem; }
.name { display: flex; justify-content: space-between; font-size: 0.9rem; font-weight: 600; }
em { color: var(--runway); font-size: 0.75rem; font-style: normal; font-weight: 400; }

.favorites { display: flex; flex-wrap: wrap; gap: 2px; align-items: center; color: #8693b8; font-size: 0.78rem; }
.favorites :global(svg) { width: 0.9em; height: 0.9em; }

.favorite { display: inline-flex; align-items: center; gap: 3px; min-height: 1.6em; padding: 0 4px; border-radius: 5px; color: #d5dbee; }
.favorite.runway { color: var(--runway); }
.favorite.here { background: var(--flock); color: var(--ink); font-weight: 700; }
.favorite.next { outline: 1.5px dashed var(--flock); }
.holder { display: flex; font-size: 0.8em; }
