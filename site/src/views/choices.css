.choices { display: grid; grid-template-columns: repeat(4, 1fr); gap: 10px; margin-bottom: 4px; }

.choice {
  position: relative; display: flex; flex-direction: column; align-items: stretch; justify-content: start; gap: 1px;
  min-width: 0; padding: 12px 10px; border-radius: 12px; text-align: start;
  background: var(--paper); color: var(--ink); box-shadow: 0 4px 0 #b3a483;
  transition: translate .12s, box-shadow .12s, opacity .2s, background .12s;
}
.choice:hover:enabled { translate: 0 -2px; box-shadow: 0 6px 0 #b3a483; background: #fff; }
.choice:disabled { opacity: .7; }
.choice.chosen { opacity: 1; translate: 0 4px; box-shadow: 0 0 0 3px var(--gold); }

.action { display: flex; align-items: center; gap: 7px; font-weight: 700; }
kbd { margin-inline-start: auto; }
.temptation { color: var(--faint); font: italic .95rem/1.2 var(--serif); }

.hint { display: flex; flex-wrap: wrap; align-content: start; gap: 3px; min-height: 44px; padding-top: 5px; font-size: .8rem; }
.hint:empty { min-height: 0; }
.unexpected { color: var(--faint); }
.reward, .risk { position: absolute; right: 8px; padding: 0 8px; border-radius: 99px; font-weight: 700; }
.reward { top: -9px; background: var(--gold); }
.risk { bottom: -9px; background: #e4dcc8; }
.risk.warning { background: var(--miss); color: #fff; }

@media (max-width: 1160px) {
  kbd { display: none; }
}

@media (max-width: 640px) {
  .choices { grid-template-columns: 1fr 1fr; row-gap: 22px; }
}
