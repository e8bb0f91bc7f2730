.evening { overflow: hidden; border-radius: 14px; background: #161f38; color: var(--chalk); animation: arrive .5s; }
.drawing { background: #3a4972; }
h2 { padding: 12px 18px 8px; font-size: 1.1rem; }

.call { display: grid; gap: 6px; margin: 0; padding: 0 18px; list-style: none; }
.call li {
  max-width: 86%; margin: 0; padding: 7px 14px; color: var(--ink);
  font: 1.1rem/1.3 var(--serif); animation: arrive .4s backwards;
}
.call b { margin-inline-end: 8px; font: 700 .72rem var(--font-sans); text-transform: uppercase; opacity: .75; }
.from-mom { justify-self: start; border-radius: 16px 16px 16px 2px; background: #c9d6f5; }
.from-ines { justify-self: end; border-radius: 16px 16px 2px 16px; background: #ffe9b8; }

footer { display: flex; flex-wrap: wrap; align-items: baseline; justify-content: end; gap: 0 12px; padding: 4px 18px 14px; }
.custody { margin: 6px auto 0 0; color: var(--gold); }
footer :global(button) { margin-top: 6px; background: var(--gold); color: var(--ink); outline-color: var(--chalk); }
