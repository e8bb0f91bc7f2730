header {
  display: flex; flex-wrap: wrap; align-items: center; justify-content: space-between;
  gap: 4px 16px; margin-bottom: 10px; color: var(--chalk);
}
hgroup { display: block; }
h1 { font-size: 1.9rem; line-height: 1.1; letter-spacing: 0; }
p { color: #b5ccc4; font-size: .92rem; }

.tools { display: flex; flex-wrap: wrap; gap: 2px; }
.tools button { color: var(--chalk); outline-color: var(--gold); }
.tools button:hover { background: #ffffff22; }
