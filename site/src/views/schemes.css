.scheme {
  padding: 9px 14px; border-radius: 3px 3px 22px 3px; rotate: -.6deg;
  background: #ffe38a; color: var(--ink); animation: arrive .5s; transition: background .4s;
}
.scheme.won { background: #bfe8c4; }
.scheme p { font-size: .88rem; }
h2 { display: flex; justify-content: space-between; gap: 8px; font-size: 1.2rem; }
.prize { display: flex; align-items: center; gap: 6px; }

.week { display: flex; gap: 8px; margin: 0; padding: 0; list-style: none; color: #a3bdb5; font-size: .72rem; }
.week li { display: grid; justify-items: center; margin: 0; }
.keepsake {
  display: grid; place-items: center; width: 30px; height: 30px;
  border: 1.5px dashed; border-radius: 50%; font-size: .95rem; transition: background .4s;
}
[aria-current=step] { color: var(--gold); font-weight: 700; }
.won .keepsake { border: 0; background: var(--gold); color: var(--ink); }
