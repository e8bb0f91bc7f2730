.hoard {
  display: flex; align-items: center; gap: 4px 10px; padding: 4px 4px 4px 14px;
  border-radius: 12px; background: #2b4a48; color: var(--chalk); font-size: .88rem;
}
.nest { display: flex; gap: 3px; margin: 0; padding: 0; list-style: none; }
.nest li {
  position: relative; display: grid; place-items: center; width: 26px; height: 26px; margin: 0;
  border-radius: 50%; background: var(--gold); color: var(--ink);
}
.distraction { flex: 1; color: #c3d8d1; }
.drop { background: var(--paper); color: var(--ink); font-weight: 700; outline-color: var(--gold); }

@media (max-width: 1160px) {
  kbd { display: none; }
}

@media (max-width: 640px) {
  .hoard { flex-wrap: wrap; padding: 8px 12px; }
  .drop { width: 100%; min-height: 42px; }
  .distraction { order: 1; flex-basis: 100%; }
}
