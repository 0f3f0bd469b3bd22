<svg xmlns="http://www.w3.org/2000/svg" viewBox="0 0 32 32" stroke-linecap="round" stroke-linejoin="round">
  <path d="M14 12v18" stroke="#6f9c45" stroke-width="3"/>
  <path d="M2 14C4-1 26-1 29 17Q15 10 2 14" fill="#f4574a" stroke="#a51f1c" stroke-width="2"/>
  <path d="M28 23v5" stroke="#8e3fc4" stroke-width="5"/>
</svg>
