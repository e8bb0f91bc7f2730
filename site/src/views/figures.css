svg { display: block; width: 100%; height: auto; overflow: visible; }
text { fill: var(--faint); font-size: 13px; }
.day { fill: #f5f0e3; }
.rule { stroke: #0000001c; }
.predicted { fill: none; stroke: var(--miss); stroke-width: 1.6; }
.chosen { fill: var(--ink); }
polyline { fill: none; stroke: var(--theory); stroke-width: 2.5; stroke-linejoin: round; opacity: .85; }

.legend {
  display: flex; flex-wrap: wrap; justify-content: center; gap: 4px 14px;
  margin: 6px 0 0; padding: 0; list-style: none; font: .85rem/1.5 var(--font-sans);
}
.legend li { display: flex; gap: 4px; margin: 0; }

@media (max-width: 640px) {
  text { font-size: 19px; }
}
