<svg xmlns="http://www.w3.org/2000/svg" viewBox="0 0 32 32" fill="none" stroke="#f2c56b" stroke-linecap="round">
  <rect width="32" height="32" rx="7" fill="#1f6b45" stroke="none"/>
  <path d="M7 5v21M16 5v21M25 11v21M7 12h18" stroke-width="1.3"/>
  <path d="M11.5 8v14M20.5 14v8M6 26h20" stroke-width="4"/>
</svg>
