<svg xmlns="http://www.w3.org/2000/svg" viewBox="0 0 32 32">
  <path d="M3 11h26v13q0 6-6 6H9q-6 0-6-6z" fill="#6b7280"/>
  <g fill="#d9773a"><circle cx="7" cy="10" r="5"/><circle cx="16" cy="8" r="6"/><circle cx="25" cy="10" r="5"/></g>
  <g fill="#fff"><circle cx="11" cy="23" r="2"/><circle cx="20" cy="20" r="2"/></g>
</svg>
