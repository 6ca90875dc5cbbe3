<svg xmlns="http://www.w3.org/2000/svg" viewBox="0 0 32 32" fill="none">
  <rect width="32" height="32" rx="7" fill="#14739c"/>
  <path d="M5 13C16 13 16 9.5 27 9.5" stroke="#fff" stroke-width="7"/>
  <path d="M5 19C16 19 16 23.5 27 23.5" stroke="#ffd37a" stroke-width="5" stroke-dasharray="4.5 1.6"/>
</svg>
