.trial {
  display: flex; align-items: center; gap: 10px 18px; min-height: 104px; padding: 10px 18px;
  border-radius: 12px; background: var(--paper); color: var(--ink);
}
.report { flex: 1; display: grid; gap: 3px; }
h2 { font-size: 1.15rem; }
.hit { color: var(--hit); }
.miss { color: var(--miss); }
.custody, .seizure { color: var(--miss); font-weight: 700; }

/* The extra line fits in the usual height, so that the choices stay where they were. */
.report:has(.custody) { gap: 0; margin-block: -2px; }

.inquiry { padding: 4px 10px; border-inline-start: 4px solid var(--miss); background: #f8dfd6; animation: arrive .4s .3s backwards; }
h3 { color: var(--miss); font-size: 1.05rem; }
.accusation { font: italic 1rem/1.25 var(--serif); }

.envelope {
  position: relative; flex: none; width: 96px; height: 60px; border-radius: 4px;
  background: #b9935a; animation: arrive .4s ease-out; transition: translate .3s;
}
.flap, .pocket { position: absolute; inset: 0; border-radius: 4px; }
.pocket { background: #e7c88f; clip-path: polygon(0 0, 50% 58%, 100% 0, 100% 100%, 0 100%); }
.flap {
  z-index: 1; background: #d6b273; clip-path: polygon(0 0, 100% 0, 50% 62%);
  transform-origin: top; transition: scale .25s;
}
.seal {
  position: absolute; z-index: 2; top: 20px; left: 34px; display: grid; place-items: center;
  width: 28px; height: 28px; border-radius: 48% 52% 45% 55%;
  background: var(--miss); color: #fff; font: 700 .8rem var(--serif);
}
.slip {
  position: absolute; inset: -26px 8px 24px; display: flex; justify-content: center; align-items: center;
  gap: 4px; padding-bottom: 26px; background: #fff; box-shadow: 0 0 0 1px #0002;
  font: italic 700 .95rem var(--serif); animation: draw-out .5s ease-out;
}
.open { translate: 0 16px; }
.open .flap { z-index: 0; scale: 1 -1; }
.open .seal { display: none; }

@keyframes draw-out { 0%, 40% { translate: 0 24px; opacity: 0; } }

@media (max-width: 640px) {
  .trial { flex-wrap: wrap; gap: 10px 12px; min-height: 150px; padding: 10px 12px; font-size: .9rem; }
  .envelope { zoom: .7; }
  h2 { font-size: 1rem; }
}
