<svg xmlns="http://www.w3.org/2000/svg" viewBox="0 0 32 32" stroke="#1d1b18" stroke-width="1.5" stroke-linejoin="round">
  <path d="M4 7l9-5 15 4-9 5z" fill="#fbe9c6"/>
  <path d="M19 11l9-5v19l-9 5z" fill="#e0bb7e"/>
  <path d="M4 7l15 4v19L4 26z M4 13.3l15 4 M4 19.6l15 4" fill="#f3d7a4"/>
</svg>
