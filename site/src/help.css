.rules { margin: 8px 0 16px; padding-left: 1.6em; color: #b9c2dd; font-size: 0.9rem; line-height: 1.4; }
li { margin: 5px 0; }
li::marker { color: var(--runway); }
b { color: var(--foreground); }
