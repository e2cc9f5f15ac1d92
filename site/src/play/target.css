button[aria-disabled="true"] { opacity: 1; cursor: default; }

.on-map { position: absolute; width: 13%; height: 14.5%; min-height: 0; translate: -50% -58%; background: none; }
