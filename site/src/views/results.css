.results, .panel { display: grid; grid-template-columns: minmax(0, 1fr); align-content: start; gap: .75rem }
.results { container: results / inline-size; padding: 1rem 1.25rem }
.panel { margin: 0; padding: 0 }

@media (max-width: 600px) { .results { padding: .25rem .7rem } }
