<svg xmlns="http://www.w3.org/2000/svg" viewBox="0 0 32 32">
  <rect width="32" height="32" rx="7" fill="#221a48"/>
  <g stroke="#fff4dc" stroke-width="1.5" stroke-linejoin="round">
    <path d="M16 17 8.2 12.5a7.8 7.8 0 1 1 15.6 0z" fill="#f5a9e2"/>
    <path d="M16 17 23.8 12.5A7.8 7.8 0 1 1 16 26z" fill="#7ee8c7"/>
    <path d="M16 17V26A7.8 7.8 0 1 1 8.2 12.5z" fill="#9cc2ff"/>
  </g>
</svg>
