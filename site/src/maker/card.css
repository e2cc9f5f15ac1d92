.flock { display: grid; grid-template-columns: minmax(0, 1fr); gap: 8px; padding: 8px 10px; border-left: 5px solid var(--flock); border-radius: 10px; background: var(--panel); }
span { color: #9ba7c9; font-size: 0.75rem; }

.fields { display: flex; flex-wrap: wrap; gap: 4px 6px; }
label { flex: 1 0 auto; gap: 2px; margin: 0; }

ol { display: grid; gap: 3px; margin: 0; padding: 0; list-style: none; }
li { display: grid; grid-template-columns: 3rem minmax(0, 1fr) auto auto; align-items: center; gap: 4px; margin: 0; }
