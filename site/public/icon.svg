<svg xmlns="http://www.w3.org/2000/svg" viewBox="-16 -16 32 32">
  <path d="M16 0 8 14H-8L-16 0-8-14H8Z" fill="#ffc933"/>
  <path d="M-7 4C-8-12 8-12 7 4Z" fill="#1b0f2b"/>
  <path d="M-10 3Q0 8 10 3" fill="none" stroke="#1b0f2b" stroke-width="3" stroke-linecap="round"/>
</svg>
