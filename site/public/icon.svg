<svg xmlns="http://www.w3.org/2000/svg" viewBox="0 0 3 3">
  <path d="M0 0h3v3h-3z" fill="#fff"/>
  <path d="M0 0h2v1h-1v2h-1zM2 2h1v1h-1z" fill="#23253d"/>
  <path d="M1 1h1v1h-1z" fill="#e04e39"/>
</svg>
