<svg xmlns="http://www.w3.org/2000/svg" viewBox="0 0 32 32">
  <rect width="32" height="32" rx="7" fill="#12233f"/>
  <path d="M6 5c1 13 7 18 21 19v3H6z" fill="#f6b73c"/>
</svg>
