<svg xmlns="http://www.w3.org/2000/svg" viewBox="0 0 32 32">
  <rect width="32" height="32" rx="7" fill="#2f6b3c"/>
  <path d="M16 6l12 19h-8l-4-9-4 9H4z" fill="#f9d988"/>
</svg>
