<svg xmlns="http://www.w3.org/2000/svg" viewBox="0 0 32 32" fill="none" stroke-width="3">
  <circle cx="16" cy="11" r="9" stroke="#ff5148"/>
  <circle cx="11" cy="20" r="9" stroke="#ffd12e"/>
  <circle cx="21" cy="20" r="9" stroke="#3d9bff"/>
</svg>
