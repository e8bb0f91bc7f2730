section { display: grid; gap: 8px; padding: 16px; }
h2 { font-size: 1.25rem; }
ul { margin: 0; padding: 0; }
li { margin: 0; }

.afterward { rotate: .7deg; background: var(--paper); color: var(--ink); animation: arrive .7s .3s backwards; }
.afterward p { font: 1.06rem/1.3 var(--serif); }
.nest { display: flex; flex-wrap: wrap; gap: 4px; font-size: .82rem; }
.nest li { display: flex; align-items: center; gap: 4px; padding: 1px 8px; border-radius: 99px; background: #ffe38a; }

.collection { margin-top: 6px; border-radius: 12px; background: #2b4a48; color: var(--chalk); }
.collection ul { padding-inline-start: 1.2em; list-style: circle; color: #b5ccc4; font-size: .92rem; }
.found { list-style: "✓ "; color: var(--gold); font-weight: 700; }
button { min-height: 42px; background: var(--gold); color: var(--ink); font-weight: 700; outline-color: var(--chalk); }
