.page {
  --gutter: clamp(10px, 2vw, 20px);
  --board-gap: 20px;
  --desk-width: clamp(24rem, 33vw, 26.5rem);
  --strip-height: 5rem;
  --picture-width: max(34rem, (100dvh - 4.5rem - var(--strip-height)) * 1000 / 720);

  max-width: calc(var(--picture-width) + var(--board-gap) + var(--desk-width) + 2 * var(--gutter));
  margin-inline: auto;
  padding: 0 var(--gutter) 12px;
  background: none;
}

/* A narrower strip needs more lines for a long chain. */
@media (max-width: 900px) {
  .page { --strip-height: 6.5rem; }
  .tall-strip { --strip-height: 9rem; }
}

@media (max-width: 370px) {
  .page { --strip-height: 8.25rem; }
  .tall-strip { --strip-height: 9.5rem; }
}

/* The picture is as large as it can be while it, and the strip under it, fit the window's height. */
.board {
  display: grid;
  grid-template: "stage title" auto "stage desk" 1fr / minmax(0, var(--picture-width)) var(--desk-width);
  gap: 10px var(--board-gap);
}

.heading { grid-area: title; display: flex; flex-flow: row wrap; align-items: baseline; justify-content: space-between; gap: 2px 10px; margin: 0; }
.heading :global(h2) { margin: 0; min-width: 0; overflow-wrap: anywhere; font-size: 1.9rem; font-weight: 400; line-height: 1.15; }

.stage { grid-area: stage; align-self: start; overflow: hidden; border-radius: 14px; background: var(--panel); }
.picture { position: relative; container-type: inline-size; }
.desk { grid-area: desk; display: grid; gap: 10px; align-content: start; }

@media (max-width: 900px) {
  .board { grid-template: "title" "stage" "desk" / minmax(0, 1fr); }
  .heading :global(h2) { font-size: 1.5rem; }
  .stage { margin-inline: calc(-1 * var(--gutter)); border-radius: 0; }
}

/* On a phone on its side, the picture and its strip fill the left, and the rest scrolls beside them. */
@media (max-height: 480px) and (min-aspect-ratio: 4/3) {
  .page {
    --gutter: 10px;
    --strip-height: 6.5rem;
    --picture-width: min(50vw, (100dvh - var(--strip-height)) * 1000 / 720);

    max-width: none;
    padding-left: calc(var(--picture-width) + var(--gutter));
  }

  .board { grid-template: "title" "desk" / minmax(0, 1fr); }
  .heading :global(h2) { font-size: 1.5rem; }

  .stage {
    --strip-height: calc(100dvh - var(--picture-width) * 720 / 1000);

    position: fixed;
    inset: 0 auto 0 0;
    width: var(--picture-width);
    height: 100dvh;
    margin: 0;
    overflow-y: auto;
    border-radius: 0;
  }
}

/* On a phone, the picture stays in sight while the roster scrolls under it. */
@media (max-width: 600px) and (min-height: 640px) {
  .stage { position: sticky; top: 0; z-index: 1; }
  .desk { --covered: calc(100vw * 720 / 1000 + var(--strip-height) + 8px); }
}

/* With a long desk, it stays in sight on larger screens too. */
@media (min-width: 601px) and (max-width: 900px) and (max-aspect-ratio: 5/6) {
  .long-desk .stage { position: sticky; top: 0; z-index: 1; }
  .long-desk .desk { --covered: calc(100vw * 720 / 1000 + var(--strip-height) + 8px); }
}

@media (min-width: 901px) and (min-height: 481px) {
  .long-desk .stage { position: sticky; top: 8px; }
}

/* A control that gets the focus scrolls out from under it. */
.desk :global(:is(button, select, [tabindex])) { scroll-margin-top: var(--covered, 0); }
