.vitals {
  display: grid; grid-template-columns: 1fr 1fr; gap: 4px 16px; margin: 0; padding: 9px 14px;
  border-radius: 12px; background: #2b4a48; color: var(--chalk);
}
.vitals > div { display: flex; flex-wrap: wrap; align-content: start; align-items: baseline; justify-content: space-between; }
dd:last-child { width: 100%; }
dt, dd { margin: 0; color: #c3d8d1; font-size: .8rem; }
.figure { color: var(--chalk); font: 700 1.15rem/1.15 var(--serif); white-space: nowrap; }

.gauge { display: block; height: 5px; margin: 2px 0; overflow: hidden; border-radius: 3px; background: #ffffff24; }
.gauge span { display: block; height: 100%; background: var(--gold); transition: width .5s; }
.labeled { display: flex; align-items: center; gap: 6px; color: #f29ab8; line-height: 1; }
.labeled .gauge { flex: 1; }
#doubt .gauge span { background: #ff8a6b; }
#thesis .gauge span { background: #7fd1a8; }
#rat .gauge span { background: #f29ab8; }
