<svg xmlns="http://www.w3.org/2000/svg" viewBox="-16 -16 32 32">
  <rect x="-16" y="-16" width="32" height="32" rx="7" fill="#141a30"/>
  <g fill="none" stroke="#ffc466" stroke-width="2">
    <circle r="10.5"/>
    <path d="M 0 -10 V 10 M -9 -5 L 9 5 M -9 5 L 9 -5"/>
  </g>
  <path d="M 3 -9 h 12 l -2 9 h -8 Z" fill="#7fe0f5"/>
</svg>
