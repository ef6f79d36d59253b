<svg xmlns="http://www.w3.org/2000/svg" viewBox="0 0 32 32">
  <g transform="rotate(8 16 16)" stroke="#21303f" stroke-width="1.5">
    <rect x="5" y="2" width="22" height="27" rx="3" fill="#fff"/>
    <circle cx="16" cy="19" r="6.5" fill="#4db8f0"/>
    <circle cx="12" cy="7.5" r="1.2" fill="#21303f"/>
    <circle cx="20" cy="7.5" r="1.2" fill="#21303f"/>
  </g>
</svg>
