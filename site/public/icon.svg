<svg xmlns="http://www.w3.org/2000/svg" viewBox="0 0 32 32">
  <rect width="32" height="32" rx="7" fill="#12303c"/>
  <rect x="12" y="3" width="8" height="12" rx="1.5" fill="#fbf5e6"/>
  <path d="M4 18h24l-4 7H8z" fill="#d9604c"/>
  <path d="M2 27q3.5-3 7 0t7 0 7 0 7 0" fill="none" stroke="#7fc4c9" stroke-width="2"/>
</svg>
