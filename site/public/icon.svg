<svg xmlns="http://www.w3.org/2000/svg" viewBox="0 0 32 32">
  <rect width="32" height="32" rx="7" fill="#17634a"/>
  <rect x="4" y="8" width="20" height="12" rx="1.5" fill="#cfe6c4"/>
  <circle cx="21" cy="20" r="7" fill="#e6c76a" stroke="#17634a" stroke-width="1.5"/>
</svg>
