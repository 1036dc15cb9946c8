<svg xmlns="http://www.w3.org/2000/svg" viewBox="-16 -16 32 32" fill="none" stroke="#7ff0a8">
  <circle r="16" fill="#0b2a1c" stroke="none"/>
  <circle r="6.5" stroke-width="4"/>
  <circle r="12.5" stroke-width="2"/>
</svg>
