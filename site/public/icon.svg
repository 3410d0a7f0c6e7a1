<svg xmlns="http://www.w3.org/2000/svg" viewBox="0 0 32 32">
  <rect width="32" height="32" rx="6" fill="#ffcb2f"/>
  <path d="M8 14h16l-2 12H10z" fill="#2b7fd4"/>
  <path d="M7 8h18l-3 18H10z" fill="none" stroke="#22282e" stroke-width="2.5" stroke-linejoin="round"/>
</svg>
