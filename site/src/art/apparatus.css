.lamp { fill: #ffb020; transition: fill .4s; }
.lamp[data-color=blue] { fill: #3d97f5; }
.glow { opacity: .27; }

.decor { stroke: var(--theory); stroke-opacity: .45; animation: arrive .6s; }

.runner { translate: 356px 378px; transition: translate .45s ease-in-out; }
.at-bell { translate: 166px 378px; }
.at-lever { translate: 308px 378px; }
.at-nap { translate: 486px 356px; }
.at-visit { translate: 542px 383px; }
.at-bell .facing, .at-lever .facing { transform: scaleX(-1) rotate(-14deg) translateY(-8px); }
.at-nap .facing { transform: scale(.92, .8); }

.ringing { transform-origin: 88px 227px; animation: swing 1s .35s ease-out; }
.lever { transform-origin: 205px 336px; transition: rotate .15s .35s; }
.pressed { rotate: 56deg; }

.eaten :global(.fruit) { opacity: 0; transition: opacity .2s .5s; }
.noise { stroke: none; font: italic 700 22px var(--serif); animation: arrive .3s .4s backwards; }

@keyframes swing { 15% { rotate: 12deg; } 45% { rotate: -7deg; } 75% { rotate: 4deg; } }
