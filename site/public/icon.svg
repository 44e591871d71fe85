<svg xmlns="http://www.w3.org/2000/svg" viewBox="0 0 32 32" stroke="#2c2447" stroke-width="1.5">
  <path d="M21 14L30 8" stroke-width="3.5" stroke-linecap="round"/>
  <path d="M1 14V23A11 5 0 0 0 23 23V14" fill="#e2513b"/>
  <ellipse cx="12" cy="14" rx="11" ry="5" fill="#45b4dc"/>
</svg>
