.journal {
  display: grid; grid-template-columns: minmax(0, 1fr); gap: 16px; padding: 30px clamp(14px, 4vw, 44px);
  border-radius: 3px; background: #fffefb; color: var(--ink);
  font: 1.06rem/1.4 var(--serif); animation: arrive .7s;
}
header { text-align: center; }
.journal-name {
  padding-bottom: 6px; border-bottom: 4px double; color: var(--miss);
  font-size: .9rem; font-weight: 700; letter-spacing: .14em; text-transform: uppercase;
}
h2 { margin: 20px 0 6px; outline: none; font-size: clamp(1.7rem, 4vw, 2.4rem); line-height: 1.1; scroll-margin-top: 100vh; }
h3 { margin: 8px 0 2px; font-size: 1.1rem; }
.authors { font-style: italic; }
.abstract { max-width: 60ch; margin-inline: auto; font-size: 1.15rem; }

.spread { display: grid; grid-template-columns: repeat(auto-fit, minmax(min(300px, 100%), 1fr)); gap: 12px 28px; }
.reconciliation { margin-top: 8px; }
.tallies { margin-top: 10px; }
figcaption { margin-top: 6px; color: var(--faint); font-size: .95rem; }
.review { margin-top: 12px; rotate: -1.5deg; color: var(--miss); font-style: italic; }
details :global(td) { font-size: .88rem; }
