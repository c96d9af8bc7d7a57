<svg xmlns="http://www.w3.org/2000/svg" viewBox="0 0 32 32">
  <path d="M16 30C5 22 1 16 1 10a8 8 0 0 1 15-4 8 8 0 0 1 15 4c0 6-4 12-15 20z" fill="#b3233c"/>
  <path d="M12 21v-8a4 4 0 0 1 8 0v5M17 15.5l3 3 3-3" fill="none" stroke="#fbf5e6" stroke-width="2.4" stroke-linecap="round" stroke-linejoin="round"/>
</svg>
