.vitals {
  display: grid; grid-template-columns: repeat(3, 1fr); gap: 12px; margin: 0; padding: 9px 14px;
  border-radius: 12px; background: #2b4a48; color: var(--chalk);
}
dt, dd { margin: 0; color: #c3d8d1; font-size: .8rem; }
.figure { color: var(--chalk); font: 700 1.25rem/1.15 var(--serif); white-space: nowrap; }

.gauge { display: block; height: 5px; margin: 4px 0 3px; overflow: hidden; border-radius: 3px; background: #ffffff24; }
.gauge span { display: block; height: 100%; background: var(--gold); transition: width .5s; }
#thesis .gauge span { background: #7fd1a8; }
#rat .gauge span { background: #f29ab8; }
