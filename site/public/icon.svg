<svg xmlns="http://www.w3.org/2000/svg" viewBox="0 0 32 32">
  <rect width="32" height="32" rx="6" fill="#fbd128"/>
  <path d="M6 0v9M11 0v14M16 0v23M21 0v14M26 0v9" stroke="#1c1913" stroke-width="2"/>
</svg>
