<svg xmlns="http://www.w3.org/2000/svg" viewBox="0 0 32 32">
  <path d="M5 12a11 11 0 0 1 22 0q0 7-9 13h-4q-9-6-9-13" fill="#d3402f"/>
  <path d="M11 12a5 11 0 0 1 10 0q0 7-4 13h-2q-4-6-4-13" fill="#fffaf0"/>
  <path d="M12.5 26h7v5h-7z" fill="#b9803c"/>
</svg>
