.results, .panel { display: grid; grid-template-columns: minmax(0, 1fr); align-content: start; gap: .75rem }
.results { padding: 1rem 1.25rem }
.panel { margin: 0; padding: 0 }
