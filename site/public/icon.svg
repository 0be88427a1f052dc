<svg xmlns="http://www.w3.org/2000/svg" viewBox="0 0 32 32">
  <rect width="32" height="32" rx="8" fill="#256b43"/>
  <path d="M5 15L16 7L27 15M8 13V25H24V13M14 25V18H18V25" fill="none" stroke="#fffdf8" stroke-width="2.2" stroke-linecap="round" stroke-linejoin="round"/>
</svg>
