<svg xmlns="http://www.w3.org/2000/svg" viewBox="0 0 64 64">
  <rect width="64" height="64" rx="14" fill="#ffc83d"/>
  <path d="M10 64V36a22 22 0 0 1 44 0v28z" fill="#66788c"/>
  <path d="M12 25a20 18 0 0 1 40 0z" fill="#e8553e"/>
  <ellipse cx="32" cy="47" rx="13" ry="9" fill="#dde5ec"/>
  <g fill="#101c26">
    <circle cx="22" cy="34" r="4"/>
    <circle cx="42" cy="34" r="4"/>
    <ellipse cx="32" cy="42" rx="5" ry="3.5"/>
  </g>
</svg>
