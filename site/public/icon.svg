<svg xmlns="http://www.w3.org/2000/svg" viewBox="0 0 32 32">
  <rect width="32" height="32" rx="8" fill="#0c1726"/>
  <g fill="none" stroke-width="3" stroke-linecap="round">
    <path d="M6 16h3c8 0 6 8 14 8h3" stroke="#ff7a66"/>
    <path d="M6 16h20M9 16c8 0 6-8 14-8h3" stroke="#4fe3c1"/>
  </g>
</svg>
