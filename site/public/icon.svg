<svg xmlns="http://www.w3.org/2000/svg" viewBox="0 0 32 32">
  <rect width="32" height="32" rx="6" fill="#fbf3df"/>
  <path d="M9 17v9M23 17v9" stroke="#211936" stroke-width="4" stroke-linecap="round"/>
  <path d="M0 18V6a6 6 0 0 1 6-6h20a6 6 0 0 1 6 6v12z" fill="#8b6be8"/>
</svg>
