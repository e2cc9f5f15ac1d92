svg { display: block; width: 100%; user-select: none; --lettering: 1; }

.sign { scale: var(--lettering); }
.sign rect { fill: #fbf6ea; }
.sign text { fill: var(--ink); font-size: 14px; font-weight: 700; text-anchor: middle; }
.sign.runway rect { fill: #171b27; }
.sign.runway text { fill: var(--runway); }

.sign.listed rect { fill: var(--flock); stroke: var(--ink); stroke-width: 2; }
.sign.listed text { fill: var(--ink); }

/* As the picture shrinks, its words and numbers grow to stay legible. The arrows leave room
   for the largest of these, so keep phone_lettering in arrows.tests the same. */
@container (max-width: 720px) {
  svg { --lettering: 1.25; }
}

@container (max-width: 520px) {
  svg { --lettering: 1.5; }
}

@media (prefers-reduced-motion: no-preference) {
  .departing {
    offset-path: path("M0 0H330Q640 0 1080-330");
    animation: depart 3.6s 0.3s cubic-bezier(0.5, 0, 0.8, 0.7) both;
  }
}

@keyframes depart { to { offset-distance: 100%; } }
