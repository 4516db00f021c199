<svg xmlns="http://www.w3.org/2000/svg" viewBox="0 0 32 32" fill="none" stroke-width="7">
  <circle cx="16" cy="16" r="12" pathLength="100" stroke="#0d8577" stroke-dasharray="0 30 43 27"/>
  <circle cx="16" cy="16" r="12" pathLength="100" stroke="#f5b324" stroke-dasharray="0 76 16 8"/>
  <circle cx="16" cy="16" r="12" pathLength="100" stroke="#7456d8" stroke-dasharray="27 68 5 0"/>
</svg>
