header { display: flex; align-items: center; gap: 4px; min-height: 3.5rem; }
h1 { display: flex; align-items: center; gap: 10px; margin: 0 auto 0 0; font-size: clamp(1.05rem, 3vw, 1.4rem); font-weight: 400; }
img { width: 1.35em; }

@media (max-width: 600px) {
  header { gap: 0; }
  .ghost { padding-inline: 9px; }
}
