<svg xmlns="http://www.w3.org/2000/svg" viewBox="-50 -50 100 100">
  <g stroke="#4d382b" stroke-width="5" stroke-linejoin="round" transform="rotate(-25)">
    <path fill="#bb9c7c" d="M -34 -24 H 32 L 44 -10 L 38 0 L 44 10 L 32 24 H -34 Z"/>
    <ellipse fill="#ead3ac" cx="-34" rx="10" ry="24"/>
    <path stroke-width="9" stroke-linecap="round" d="M 8 -6 v 2 M 24 -6 v 2"/>
  </g>
</svg>
