.toolbar { display: flex; flex-wrap: wrap; align-items: center; gap: .5rem }
.toolbar input { flex: 1 1 11rem; min-width: 0 }

.message { display: grid; grid-template-columns: minmax(0, 1fr); gap: .5rem; padding-block: .75rem 1rem; border-bottom: 1px solid var(--border) }
.message > header { display: flex; align-items: center; gap: .75rem }
.message h2 { margin: 0; font: 600 .875rem var(--font-mono, monospace); overflow-wrap: anywhere }
.message > header .row { flex: none; flex-wrap: nowrap; --gap: 0px }

.hint { margin: 0; font-size: .8125rem }
.hint u { text-decoration-style: dotted; text-underline-offset: .25em }
