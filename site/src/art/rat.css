.tail { transform-origin: -42px -12px; animation: swish 2.6s ease-in-out infinite alternate; }
.whiskers { transform-origin: 52px -21px; animation: twitch 3s infinite; }

@keyframes swish { to { rotate: 14deg; } }
@keyframes twitch { 4%, 12% { rotate: 12deg; } 8%, 16% { rotate: 0deg; } }
