.helping { animation: drop .35s ease-in backwards; }

@keyframes drop { from { translate: 0 -50px; opacity: 0; } }
