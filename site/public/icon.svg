<svg xmlns="http://www.w3.org/2000/svg" viewBox="0 0 32 32">
  <rect width="32" height="32" rx="7" fill="#0b7a6b"/>
  <rect x="6" y="7" width="20" height="18" rx="4" fill="none" stroke="#fff" stroke-width="2"/>
  <rect x="13" y="14" width="9" height="7" rx="2" fill="#fff"/>
</svg>
