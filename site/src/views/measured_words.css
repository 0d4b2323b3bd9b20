.words { display: flex; flex-wrap: wrap; gap: .25rem; margin: 0; padding: 0; list-style: none }
li { display: grid; margin: 0; padding: .125rem .375rem; border-radius: 3px; background: var(--muted); line-height: 1.25; overflow-wrap: anywhere }
li span { font: .8125rem/1.4 var(--font-mono, monospace) }
li small { font-size: .6875rem; color: var(--muted-foreground) }
.too-wide { background: #7d1626 }

.before-sentence, .before-page { border-inline-end: 3px solid #8ceb87; margin-inline-end: .375rem }
.before-clause { border-inline-end: 3px dotted #8fcdff; margin-inline-end: .25rem }

.legend { margin: 0; font-size: .8125rem }
.legend span { padding-inline-end: .25rem }
