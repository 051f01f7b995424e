<svg xmlns="http://www.w3.org/2000/svg" viewBox="0 0 32 32">
  <rect x="4" y="4" width="24" height="24" rx="4" fill="#f6c445" transform="rotate(45 16 16)"/>
  <path d="M10 12h12l-3-3M22 20H10l3 3" fill="none" stroke="#222" stroke-width="2.5" stroke-linecap="round" stroke-linejoin="round"/>
</svg>
