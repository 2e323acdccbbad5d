<svg xmlns="http://www.w3.org/2000/svg" viewBox="0 0 32 32">
  <rect width="32" height="32" fill="#161e47"/>
  <path d="M3 32V22h8v10" fill="#2f9c9c"/>
  <path d="M12 32V4h8v28" fill="#ffd479"/>
  <path d="M21 32V12h8v20" fill="#9c5cc9"/>
  <path d="M0 19q8-3 16 0t16 0v13H0" fill="#d0daf3" opacity="0.75"/>
</svg>
