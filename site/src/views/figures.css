svg { display: block; width: 100%; height: auto; overflow: visible; }
text { fill: var(--faint); font-size: 13px; }
.day { fill: #f5f0e3; }
.rule { stroke: #0000001c; }
.predicted { fill: none; stroke: var(--miss); stroke-width: 1.6; }
.chosen { fill: var(--ink); }
polyline { fill: none; stroke: var(--theory); stroke-width: 2.5; stroke-linejoin: round; opacity: .85; }

.legend {
  display: flex; flex-wrap: wrap; justify-content: center; gap: 4px 14px;
  margin: 6px 0 0; padding: 0; list-style: none; font: .85rem/1.5 var(--font-sans);
}
.legend li { display: flex; gap: 4px; margin: 0; }

@media (max-width: 640px) {
  text { font-size: 19px; }
}

/* The charts are drawn at about half size here, so the labels grow out into the padding. */
@media (max-width: 480px) {
  svg { box-sizing: border-box; padding: 4px 0 8px 12px; }
  text { font-size: 27px; }
  .day-name { translate: 0 10px; }
}
