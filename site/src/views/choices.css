.choices { display: grid; grid-template-columns: repeat(4, 1fr); gap: 10px; }

.choice {
  display: flex; flex-direction: column; align-items: stretch; justify-content: start; gap: 6px;
  min-width: 0; padding: 12px; border-radius: 12px; text-align: start;
  background: var(--paper); color: var(--ink); box-shadow: 0 4px 0 #b3a483;
  transition: translate .12s, box-shadow .12s, opacity .2s, background .12s;
}
.choice:hover:enabled { translate: 0 -2px; box-shadow: 0 6px 0 #b3a483; background: #fff; }
.choice:disabled { opacity: .5; }
.choice.chosen { opacity: 1; translate: 0 4px; box-shadow: 0 0 0 3px var(--gold); }

.action { display: flex; align-items: center; gap: 7px; font-weight: 700; }

@media (max-width: 640px) {
  .choices { grid-template-columns: 1fr 1fr; }
}
