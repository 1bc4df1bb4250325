<svg xmlns="http://www.w3.org/2000/svg" viewBox="0 0 32 32">
  <rect width="32" height="32" rx="6" fill="#f8f1e0"/>
  <path d="M2 24 12 6l6 11 4-5 8 12z" fill="#b8664a"/>
  <path d="M0 24h32v2a6 6 0 0 1-6 6H6a6 6 0 0 1-6-6z" fill="#1d5666"/>
</svg>
