<svg xmlns="http://www.w3.org/2000/svg" viewBox="0 0 32 32">
  <rect width="32" height="32" rx="7" fill="#e2b450"/>
  <g fill="none" stroke="#263238" stroke-width="2.6" stroke-linecap="round">
    <circle cx="16" cy="7" r="2.4"/>
    <path d="M16 10v17M11 14h10M7 19a9 8 0 0 0 18 0"/>
  </g>
</svg>
