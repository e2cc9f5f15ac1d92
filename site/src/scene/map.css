svg { display: block; width: 100%; user-select: none; --lettering: 1; }

.ground { fill: var(--flock); fill-opacity: 0.4; stroke: var(--flock); stroke-width: 2.5; }

.sign { scale: var(--lettering); }
.sign rect { fill: #fbf6ea; }
.sign text { fill: var(--ink); font-size: 14px; font-weight: 700; text-anchor: middle; }
.sign.runway rect { fill: #171b27; }
.sign.runway text { fill: var(--runway); }

.sign.listed rect { fill: var(--flock); stroke: var(--ink); stroke-width: 2; }
.sign.listed text { fill: var(--ink); }

/* The picture shrinks to fit a phone, so its words and numbers grow to stay legible. */
@media (max-width: 600px) {
  svg { --lettering: 1.5; }
}
