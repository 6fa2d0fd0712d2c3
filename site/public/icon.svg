<svg xmlns="http://www.w3.org/2000/svg" viewBox="0 0 32 32">
  <rect width="32" height="32" rx="7" fill="#1b1236"/>
  <path d="M10 0 7 12M16 0l2 18M22 0l3 25" stroke="#fff3dc"/>
  <circle cx="7" cy="12" r="4" fill="#ff8a80"/>
  <circle cx="17" cy="18" r="4" fill="#6fdca0"/>
  <circle cx="25" cy="25" r="4" fill="#a9b4ff"/>
</svg>
