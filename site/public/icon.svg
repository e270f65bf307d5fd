<svg xmlns="http://www.w3.org/2000/svg" viewBox="0 0 32 32" stroke="#241d2b" stroke-width="2" stroke-linejoin="round">
  <path fill="#e6dcf3" d="M16 1 7 10v20h18V10z"/>
  <path fill="#9a76c9" d="m16 1 1 12v17h8V10z"/>
  <path fill="none" d="m7 10 10 3 8-3"/>
</svg>
