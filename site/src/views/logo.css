h1 { margin: 0; flex: none }
svg { display: block; height: auto; shape-rendering: crispEdges }
.face { fill: #ffd95e }
.shadow { fill: #000 }

@media (max-width: 600px) { svg { width: 164px } }
