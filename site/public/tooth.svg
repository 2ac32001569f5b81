<svg xmlns="http://www.w3.org/2000/svg" viewBox="0 0 32 32">
  <rect width="32" height="32" rx="6" fill="#24564e"/>
  <path d="M11 5h10q3 0 3 4 0 8-3 18h-3q0-8-2-8t-2 8h-3q-3-10-3-18 0-4 3-4z" fill="#fffdf7" transform="rotate(16 16 16)"/>
</svg>
