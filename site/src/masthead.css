header { display: flex; align-items: center; gap: 4px; min-height: 3.5rem; }
h1 { display: flex; align-items: center; gap: 10px; margin: 0 auto 0 0; font-size: clamp(1.05rem, 3vw, 1.4rem); font-weight: 400; }
img { width: 1.35em; }

.alert { display: flex; align-items: center; justify-content: space-between; gap: 10px; margin: 0 0 10px; padding-block: 6px; }
.alert p { margin: 0; }

@media (max-width: 600px), (max-height: 480px) and (min-aspect-ratio: 4/3) {
  h1 { font-size: 1.05rem; }
  .wide-only { display: none; }
  header { gap: 0; }
  .ghost { padding-inline: 9px; }
}
