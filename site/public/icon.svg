<svg xmlns="http://www.w3.org/2000/svg" viewBox="0 0 32 32">
  <rect width="32" height="32" rx="7" fill="#f7c325"/>
  <path d="M6 8h3v16H6zM11 8h2v16h-2zM15 8h5v16h-5zM23 8h3v16h-3z" fill="#1b1e24"/>
</svg>
