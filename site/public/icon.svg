<svg xmlns="http://www.w3.org/2000/svg" viewBox="0 0 32 32">
  <rect x="4" y="2" width="24" height="25" rx="5" fill="#c8146e"/>
  <rect x="8" y="7" width="16" height="9" rx="1.5" fill="#fff"/>
  <path d="M10 21.5h.1M22 21.5h.1" stroke="#ffb52e" stroke-width="4" stroke-linecap="round"/>
  <path d="M7 27h5v3H7zM20 27h5v3h-5z" fill="#555"/>
</svg>
