<svg xmlns="http://www.w3.org/2000/svg" viewBox="0 0 32 32">
  <path d="M16 10C6 4 0 14 5 24c3 7 8 6 11 5c3 1 8 2 11-5c5-10-1-20-11-14z" fill="#c23a1c"/>
  <path d="M16 9c0-5 3-8 8-8c0 5-3 8-8 8z" fill="#5f9160"/>
</svg>
