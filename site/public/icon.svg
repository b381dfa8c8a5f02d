<svg xmlns="http://www.w3.org/2000/svg" viewBox="0 0 32 32">
  <rect width="32" height="32" rx="6" fill="#0d1017"/>
  <path d="M12 4v16m0-4a4.5 4.5 0 1 0 0-.1" fill="none" stroke="#ffc247" stroke-width="2.5" stroke-linecap="round"/>
  <path d="M4 22h25l-5 6H8z" fill="#d8483a"/>
</svg>
