<svg xmlns="http://www.w3.org/2000/svg" viewBox="0 0 32 32">
  <g fill="#f0a9a4" stroke="#8d8791" stroke-width="2"><circle cx="7" cy="8" r="6"/><circle cx="25" cy="8" r="6"/></g>
  <path d="M6 15C6 4 26 4 26 15q0 5-10 14Q6 20 6 15Z" fill="#a39da8"/>
  <circle cx="12" cy="17" r="1.8"/><circle cx="20" cy="17" r="1.8"/><circle cx="16" cy="28" r="2.8" fill="#ee8e93"/>
</svg>
