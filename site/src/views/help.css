h2 { outline: none; font-size: 1.5rem; }
