<svg xmlns="http://www.w3.org/2000/svg" viewBox="0 0 32 32">
  <rect width="32" height="32" rx="7" fill="#0b1424"/>
  <path d="M6 17a10 11 0 0 1 20 0q-2.5 4-5 1-2.5 3-5 0-2.5 3-5 0-2.5 3-5-1z" fill="#ff9cc4"/>
  <path d="M11 20q-2 3 0 7M16 20q2 4 0 8M21 20q-2 3 0 7" fill="none" stroke="#6fcdf2" stroke-width="2" stroke-linecap="round"/>
</svg>
