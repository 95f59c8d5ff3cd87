<svg xmlns="http://www.w3.org/2000/svg" viewBox="0 0 32 32">
  <rect width="32" height="32" rx="8" fill="#ffd83d"/>
  <path d="M5 20C8 6 12 8 13 16S19 26 21 15S26 11 27 13" fill="none" stroke="#2b2440" stroke-width="3.5" stroke-linecap="round"/>
</svg>
