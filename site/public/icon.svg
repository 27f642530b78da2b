<svg xmlns="http://www.w3.org/2000/svg" viewBox="0 0 32 32">
  <rect width="32" height="32" rx="7" fill="#222a80"/>
  <path d="M2 16Q16 -1 30 16Q16 33 2 16Z" fill="#e9a114"/>
  <circle cx="16" cy="16" r="5" fill="#f2247f" stroke="#fbf0d9" stroke-width="2"/>
</svg>
