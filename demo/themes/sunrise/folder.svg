<svg xmlns="http://www.w3.org/2000/svg" viewBox="0 0 16 16">
  <path d="M1 2h5l2 2h7v10H1z" fill="#e66100"/>
  <path d="M1 6h14v8H1z" fill="#ffa348"/>
</svg>
