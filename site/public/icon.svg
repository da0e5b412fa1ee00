<svg xmlns="http://www.w3.org/2000/svg" viewBox="0 0 32 32">
  <rect width="32" height="32" rx="7" fill="#14688c"/>
  <g fill="#f0d492" stroke="#86642c">
    <rect x="3" y="19" width="13" height="8" rx="4"/>
    <rect x="16" y="19" width="13" height="8" rx="4"/>
    <rect x="9.5" y="11" width="13" height="8" rx="4"/>
  </g>
</svg>
