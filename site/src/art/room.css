.chalk { font-family: var(--serif); font-style: italic; }
.humming { animation: bob 1s ease-in-out infinite alternate; }

@keyframes bob { to { translate: 2px -8px; } }
