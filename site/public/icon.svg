<svg xmlns="http://www.w3.org/2000/svg" viewBox="0 0 32 32">
  <rect width="32" height="32" rx="7" fill="#0a3350"/>
  <ellipse cx="16" cy="16" rx="12" ry="9" fill="#f7a8b4"/>
  <path d="M12 14v4M20 14v4" stroke="#43202a" stroke-width="3.5" stroke-linecap="round"/>
</svg>
