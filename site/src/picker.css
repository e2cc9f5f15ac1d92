.picker { width: min(56rem, 100vw - 1.5rem); max-width: none; }
h3 { margin: 18px 0 8px; font-size: 1.2rem; font-weight: 400; }
.total { margin: 0; color: var(--runway); }

.mornings { display: grid; grid-template-columns: repeat(6, minmax(0, 1fr)); gap: 8px; }

.mornings a {
  display: grid;
  grid-template-columns: 1fr auto;
  align-items: center;
  align-content: space-between;
  gap: 8px 0;
  padding: 10px;
  border: 1px solid transparent;
  border-radius: 10px;
  background: var(--night);
  color: inherit;
  font-size: 0.9rem;
  text-decoration: none;
}

.mornings a:hover { background: var(--raised); }
.mornings a[aria-current] { border-color: var(--runway); }
.numeral { font: 1.6rem / 1 var(--font-heading); }
.title { grid-column: span 2; line-height: 1.2; }

@media (max-width: 800px) {
  .mornings { grid-template-columns: repeat(3, minmax(0, 1fr)); gap: 6px; }
  .mornings a { padding: 8px; font-size: 0.78rem; }
}

.made { outline: none; }
.made p, .par { margin: 0; color: #b9c2dd; }
.made .mornings { grid-template-columns: repeat(auto-fill, minmax(min(16rem, 100%), 1fr)); margin: 0; padding: 0; }
.made li { display: grid; grid-template-columns: minmax(0, 1fr) auto; align-items: center; margin: 0; }
.made .title { overflow: hidden; overflow-wrap: anywhere; }
