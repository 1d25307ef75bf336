<svg xmlns="http://www.w3.org/2000/svg" viewBox="0 0 32 32">
  <g fill="#74bf4c"><ellipse cx="16" cy="19" rx="15" ry="11"/><circle cx="8" cy="9" r="6"/><circle cx="24" cy="9" r="6"/></g>
  <g fill="#2d1b2e"><circle cx="8" cy="9" r="2.5"/><circle cx="24" cy="9" r="2.5"/><path d="M7 19q9 11 18 0z"/></g>
</svg>
