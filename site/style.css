@import "stet/look";

@palette { color: #27635c; gray: warm }

:root {
  --desk: #1d3433;
  --paper: #fbf5e6;
  --ink: #33292b;
  --faint: #6c605a;
  --chalk: #f1ecdc;
  --gold: #f2bd4b;
  --hit: #23704a;
  --miss: #b23a31;
  --serif: "Iowan Old Style", "Palatino Linotype", Georgia, "Liberation Serif", serif;
  --font-heading: var(--serif);
  --font-size: 15px;
}

html, body, .page { background: var(--desk); }
h1, h2, h3, p, figure { margin: 0; }
h2, h3 { font-family: var(--serif); font-weight: 700; letter-spacing: 0; }

/* On a short window the page narrows, so that the picture leaves room for the choices. */
.page {
  max-width: clamp(1170px, 210dvh - 330px, 1720px);
  margin-inline: auto; padding: 10px 20px 20px;
}
.lab { display: grid; grid-template-columns: minmax(0, 1fr) 23.5rem; gap: 18px; align-items: start; }
.bench, .desk { display: grid; gap: 10px; outline: none; }

.drawing {
  display: block; width: 100%; height: auto; fill: var(--ink);
  stroke: var(--ink); stroke-width: 2.2; stroke-linecap: round; stroke-linejoin: round;
}
.drawing text { stroke: none; }

.theory-stomach { --theory: #85552a; }
.theory-habit { --theory: #1f6f6b; }
.theory-boredom { --theory: #6a4bb0; }
.theory-friendship { --theory: #b8356a; }
.theory-lamp { --theory: #1f62b8; }

.theory-tag {
  display: inline-flex; align-items: center; gap: 4px; padding: 0 7px; border-radius: 99px;
  vertical-align: bottom; white-space: nowrap; font-weight: 700;
  color: var(--theory); background: color-mix(in srgb, var(--theory) 11%, #fff);
}

/* The only toast is the warning in saving.stet, which has its own button to dismiss it. */
.toast-dismiss { display: none; }
.page:has(.toast) { padding-bottom: 6rem; }

@keyframes arrive { from { opacity: 0; translate: 0 8px; } }

@media (min-width: 1600px) and (min-height: 900px) {
  :root { --font-size: 18px; font-size: 120%; }
}

@media (max-width: 980px) {
  .page { padding-inline: 10px; }
  .lab { grid-template-columns: minmax(0, 1fr); }
}

@media (prefers-reduced-motion: reduce) {
  * { animation: none !important; transition: none !important; }
}
