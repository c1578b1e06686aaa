<svg xmlns="http://www.w3.org/2000/svg" viewBox="0 0 32 32">
  <rect x="1" y="3" width="15" height="7" rx="3.5" fill="#ee8f9d"/>
  <rect x="11" y="12.5" width="16" height="7" rx="3.5" fill="#4dbcaf"/>
  <rect x="1" y="22" width="30" height="7" rx="3.5" fill="#84a9ec"/>
</svg>
