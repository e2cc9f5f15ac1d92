/* The two share a cell, so that asking for a hint moves nothing else. */
.advice { display: grid; width: 100%; min-height: 2.7em; font-size: 0.95rem; line-height: 1.35; }
p { grid-area: 1 / 1; margin: 0; }

.brief { color: #b9c2dd; }
.covered { visibility: hidden; }
.hint { color: var(--runway); }
