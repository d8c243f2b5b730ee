<svg xmlns="http://www.w3.org/2000/svg" viewBox="0 0 32 32">
  <rect x="1" y="2" width="21" height="21" rx="2" fill="#7d3c6b"/>
  <rect x="10" y="9" width="21" height="21" rx="2" fill="#1f6f78"/>
  <rect x="10" y="9" width="12" height="14" fill="#f0bf52"/>
  <path d="M16 21l-5-5v-2l2-2h1l2 2 2-2h1l2 2v2z" fill="#b93a36"/>
</svg>
