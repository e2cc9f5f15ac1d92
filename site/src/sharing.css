.copied { color: #9df0a8; font-size: 0.85rem; }
.by-hand { width: 100%; font-size: 0.85rem; }
