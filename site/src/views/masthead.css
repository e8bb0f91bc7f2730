header {
  display: flex; flex-wrap: wrap; align-items: center; justify-content: space-between;
  gap: 4px 16px; margin-bottom: 10px; color: var(--chalk);
}
hgroup { display: block; }
h1 { font-size: 1.9rem; line-height: 1.1; letter-spacing: 0; }
p { color: #b5ccc4; font-size: .92rem; }

.tools { display: flex; flex-wrap: wrap; align-items: center; gap: 2px; }
/* If the tools don't fit on one line, the two buttons wrap together. */
.pair { display: flex; gap: 2px; }
.tools label { margin-inline-end: 12px; color: var(--chalk); font-size: .88rem; }
.tools button { color: var(--chalk); outline-color: var(--gold); }
.tools button:hover { background: #ffffff22; }
.tools input:checked { background-color: #4fa596; }

@media (max-width: 640px) {
  header { justify-content: center; text-align: center; }
  h1 { font-size: 1.5rem; }
  .tools { justify-content: center; }
  .tools label { gap: 4px; margin-inline-end: 4px; }
  .tools button { padding-inline: 4px; }
  .tools button :global(svg) { display: none; }
}
