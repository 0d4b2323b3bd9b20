.game-box { display: block; max-width: 100%; height: auto }
.definitions { position: absolute; width: 0; height: 0 }

.outline { fill: #0a0c24 }
.rim { fill: #e6e9f7 }
.glass { fill: url(#glass) }
.spill { fill: #c22a3c }
.shadow { fill: #0a0c24 }
.cursor { fill: #fff }
.substituted { fill: none; stroke: #9fb4ff; stroke-dasharray: 1 }
.unknown { fill: none; stroke: #ff6b7a }
