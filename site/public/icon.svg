<svg xmlns="http://www.w3.org/2000/svg" viewBox="0 0 32 32">
  <path d="M4 31V15C4 8 11 5 16 1c5 4 12 7 12 14v16z" fill="#d9627a" stroke="#1a1420" stroke-width="2"/>
  <path d="M5 23h22v7H5z" fill="#2a9db0"/>
  <circle cx="16" cy="15" r="6" fill="#ffd766" stroke="#1a1420" stroke-width="1.5"/>
</svg>
