.page {
  --gutter: clamp(10px, 2vw, 20px);
  --board-gap: 20px;
  --desk-width: clamp(24rem, 33vw, 26.5rem);
  --strip-height: 5rem;
  --picture-width: max(34rem, (100dvh - 4.5rem - var(--strip-height)) * 1000 / 720);

  max-width: calc(var(--picture-width) + var(--board-gap) + var(--desk-width) + 2 * var(--gutter));
  margin-inline: auto;
  padding: 0 var(--gutter) 12px;
  background: none;
}

header { display: flex; align-items: center; gap: 4px; min-height: 3.5rem; }
h1 { display: flex; align-items: center; gap: 10px; margin: 0 auto 0 0; font-size: clamp(1.05rem, 3vw, 1.4rem); font-weight: 400; }
img { width: 1.35em; }

/* The strip has room for a long chain, so that the roster doesn't move between two taps. */
@media (max-width: 600px) {
  .page { --strip-height: 6.25rem; }
}
