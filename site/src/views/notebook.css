.notebook {
  padding: 10px 10px 10px 26px; border-radius: 4px 12px 12px 4px; color: var(--ink);
  background:
    radial-gradient(circle at 11px 16px, var(--desk) 4px, transparent 5px) 0 0 / 22px 32px repeat-y,
    linear-gradient(90deg, transparent 21px, #e5a9a0 21px 22px, transparent 22px),
    var(--paper);
}
header { display: flex; flex-wrap: wrap; align-items: baseline; justify-content: space-between; padding: 0 6px 4px; }
h2 { font-size: 1.15rem; }
small { color: var(--faint); font-size: .8rem; }
ul { margin: 0; padding: 0; list-style: none; }

.standing { margin: 0; padding: 6px 6px 3px; border-top: 1px solid #c9d8e2; transition: background .4s; }
.favorite { background: #ffe9a3; }
.heading, .record { display: flex; align-items: center; gap: 8px; }
.pay { margin-inline-start: auto; }
.statement { margin-top: 2px; font: italic .98rem/1.2 var(--serif); }

.stamp {
  padding: 0 5px; border: 1.5px solid; border-radius: 3px; rotate: -3deg; color: var(--faint);
  font-size: .68rem; font-weight: 700; letter-spacing: .06em; text-transform: uppercase;
}
.favorite .stamp { color: var(--miss); }

.marks { flex: 1; display: flex; gap: 2px; }
.marks i { flex: 1; height: 7px; border-radius: 2px; background: #0000000d; }
.marks i:nth-child(4n) { margin-inline-end: 3px; }
.marks .wrong { background: #0000002b; }
.marks .right { background: var(--theory); animation: arrive .4s; }
.score { min-width: 3.8em; text-align: end; font-size: .88rem; color: var(--theory); }

.margin-note { padding: 8px 6px 0; border-top: 1px solid #c9d8e2; color: #27479c; font: italic 1rem/1.2 var(--serif); }
