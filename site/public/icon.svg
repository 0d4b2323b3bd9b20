<svg xmlns="http://www.w3.org/2000/svg" viewBox="0 0 16 16" shape-rendering="crispEdges">
  <path fill="#e6e9f7" d="M1 2h14v1h1v10h-1v1H1v-1H0V3h1z"/>
  <path fill="#283796" d="M1 3h14v10H1z"/>
  <path fill="#fff" d="M3 5h10v2H3z"/>
  <path fill="#ffd95e" d="M3 9h6v2H3z"/>
</svg>
