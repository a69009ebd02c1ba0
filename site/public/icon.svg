<svg xmlns="http://www.w3.org/2000/svg" viewBox="0 0 32 32">
  <rect width="32" height="32" rx="7" fill="#0b0f16"/>
  <path d="M5 27 14 13l13-5" fill="none" stroke="#f2c14e" stroke-width="3" stroke-linecap="round"/>
  <circle cx="14" cy="13" r="4" fill="#f2c14e"/>
</svg>
