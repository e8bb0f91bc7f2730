.scene { position: relative; container-type: inline-size; overflow: hidden; border-radius: 14px; background: #cfe0d2; transition: background .6s; }
.tense { background: #e3b3a6; }

.remark {
  position: absolute; right: 21%; bottom: 61%; max-width: 30.5%; padding: 1.3cqw 1.8cqw;
  border: 2px solid var(--ink); border-radius: 18px 18px 2px 18px; background: #fff; color: var(--ink);
  font: 2.15cqw/1.28 var(--serif); animation: arrive .3s .15s backwards;
}

@media (max-width: 640px) {
  .scene { display: flex; flex-direction: column-reverse; }
  .remark {
    position: static; display: grid; align-items: center; max-width: none; min-height: 56px;
    margin: 8px 8px 0; padding: 4px 12px; font-size: 1rem;
  }
}
