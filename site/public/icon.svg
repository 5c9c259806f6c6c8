<svg xmlns="http://www.w3.org/2000/svg" viewBox="0 0 32 32">
  <path d="M4 12 13 3l11 2 6 11-5 11-13 2-9-7z" fill="#d9d6cc" stroke="#8a6238" stroke-width="2.5" stroke-linejoin="round"/>
  <path d="m9 11 6-4 3 7 8 3-3 7-7-2-2-7z" fill="#0d804d"/>
</svg>
