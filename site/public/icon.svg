<svg xmlns="http://www.w3.org/2000/svg" viewBox="0 0 32 32">
  <path d="M8 6v23M24 6v23" stroke="#33303b" stroke-width="3" stroke-linecap="round"/>
  <rect x="2" y="9" width="28" height="11" rx="2" fill="#d1335b"/>
  <path d="M5 20l6-11h5l-6 11zM16 20l6-11h5l-6 11z" fill="#fff"/>
</svg>
