<svg xmlns="http://www.w3.org/2000/svg" viewBox="0 0 32 32">
  <rect x="1" y="1" width="14" height="14" rx="4" fill="#0f766e"/>
  <rect x="17" y="1" width="14" height="14" rx="4" fill="#7fd1c0"/>
  <rect x="1" y="17" width="14" height="14" rx="4" fill="#7fd1c0"/>
  <rect x="18.25" y="18.25" width="11.5" height="11.5" rx="3" fill="none" stroke="#e8603c" stroke-width="2.5"/>
</svg>
