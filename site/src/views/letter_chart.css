.chart { display: grid; grid-template-columns: repeat(auto-fill, minmax(1.625rem, 1fr)); gap: .375rem .125rem; margin: 0; padding: 0; list-style: none }
li { position: relative; display: grid; justify-items: center; margin: 0 }
svg { max-width: 100%; background: #283796; fill: #fff; shape-rendering: crispEdges }
small { font-size: .6875rem; color: var(--muted-foreground) }
.missing { display: block; margin: 0; overflow-wrap: anywhere }
