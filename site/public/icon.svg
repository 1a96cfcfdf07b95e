<svg xmlns="http://www.w3.org/2000/svg" viewBox="0 0 32 32">
  <rect x="5" y="1" width="9" height="14" rx="4.5" fill="#2c5fc4"/>
  <rect x="5" y="17" width="9" height="14" rx="4.5" fill="#4cc7b8"/>
  <rect x="18" y="1" width="9" height="14" rx="4.5" fill="#f5ac35"/>
  <rect x="18" y="17" width="9" height="14" rx="4.5" fill="#c93563"/>
</svg>
