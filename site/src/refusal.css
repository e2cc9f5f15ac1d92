.page { max-width: 60rem; margin-inline: auto; padding: 0 clamp(10px, 2vw, 20px); background: none; }
main { max-width: 34rem; margin: 8vh auto; padding: 24px; border-radius: 14px; background: var(--panel); }
h2 { margin: 0; font-size: 1.6rem; font-weight: 400; }
.reason { margin: 10px 0 20px; color: var(--runway); }
