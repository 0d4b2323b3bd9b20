.editor { min-width: 0 }
.mistakes { display: grid; gap: .25rem; margin: 0; list-style: none; font-size: .875rem }
