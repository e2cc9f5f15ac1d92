.title { display: flex; align-items: center; gap: 10px; width: 100%; margin: 6px 0 0; }
input { flex: 1; min-width: 0; }
small { margin-left: auto; color: #9ba7c9; font-size: 0.75rem; }

.outcome { display: flex; flex-wrap: wrap; align-items: center; align-content: center; justify-content: space-between; gap: 6px 16px; min-height: var(--strip-height); padding: 6px 16px; }
.outcome .row { --gap: 6px; }
.verdict { flex: 1 1 16rem; margin: 0; color: #ff9d8f; font-size: 0.9rem; line-height: 1.3; }
.par { color: var(--foreground); font-size: 1.5rem; font-weight: 700; }

.cards { display: grid; grid-template-columns: minmax(0, 1fr); gap: 8px; outline: none; }
