<svg xmlns="http://www.w3.org/2000/svg" viewBox="0 0 32 32">
  <g fill="#b1e052"><ellipse cx="16" cy="20" rx="15" ry="10"/><circle cx="9" cy="10" r="6"/><circle cx="23" cy="10" r="6"/></g>
  <path d="M6 10h6M9 7v6M20 10h6M8 21q8 6 16 0" fill="none" stroke="#10172e" stroke-width="2" stroke-linecap="round"/>
</svg>
