<svg xmlns="http://www.w3.org/2000/svg" viewBox="0 0 32 32">
  <g transform="rotate(10 16 16)">
    <rect x="5" y="5" width="22" height="22" rx="2" fill="#c5302c"/>
    <path d="M12 2v6M20 2v6M12 24v6M20 24v6M2 12h6M2 20h6M24 12h6M24 20h6" stroke="#e9bd62" stroke-width="2.4" stroke-linecap="round"/>
  </g>
</svg>
