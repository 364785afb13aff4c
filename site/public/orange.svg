<svg xmlns="http://www.w3.org/2000/svg" viewBox="0 0 32 32">
  <circle cx="16" cy="18" r="13" fill="#ff8410"/>
  <ellipse cx="21" cy="6" rx="7" ry="3" fill="#3f9440" transform="rotate(-20 21 6)"/>
</svg>
