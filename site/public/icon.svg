<svg xmlns="http://www.w3.org/2000/svg" viewBox="0 0 32 32">
  <rect width="32" height="32" rx="7" fill="#17594a"/>
  <rect x="6" y="10" width="20" height="16" rx="2" fill="#fff"/>
  <circle cx="19" cy="19" r="4" fill="#c9252d"/>
</svg>
