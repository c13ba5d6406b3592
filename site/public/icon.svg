<svg xmlns="http://www.w3.org/2000/svg" viewBox="0 0 32 32">
  <rect width="32" height="32" rx="7" fill="#1d2458"/>
  <path d="M6 16c10 0 10-7 20-7M6 16c10 0 10 7 20 7" fill="none" stroke="#f6f2e7" stroke-width="3.5" stroke-linecap="round"/>
</svg>
