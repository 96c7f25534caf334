<svg xmlns="http://www.w3.org/2000/svg" viewBox="0 0 32 32">
  <rect width="32" height="32" rx="8" fill="#f5a524"/>
  <path d="M9 26V16a6 6 0 0 1 6-6h6" fill="none" stroke="#171b22" stroke-width="3.5" stroke-linecap="round"/>
  <circle cx="22" cy="10" r="4.5" fill="#171b22"/>
</svg>
