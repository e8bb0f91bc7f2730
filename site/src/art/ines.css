.head { transform-origin: 0 50px; transition: rotate .5s, translate .5s; }
[data-mood=despairing] .head { rotate: -9deg; translate: 0 9px; }
[data-mood=worried] .head { rotate: -4deg; translate: 0 3px; }
[data-mood=delighted] .head { rotate: 4deg; }
[data-mood=smug] .head { rotate: 9deg; }

.eyes { transform-origin: 0 6px; animation: blink 5s infinite; }

@keyframes blink { 95%, 100% { scale: 1 1; } 97% { scale: 1 .1; } }
