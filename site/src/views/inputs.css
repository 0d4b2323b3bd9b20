.inputs { display: grid; grid-template-columns: minmax(0, 1fr); align-content: start; gap: .75rem; padding: 1rem }
.panel { display: grid; grid-template-columns: minmax(0, 1fr); gap: .75rem; margin: 0; padding: 0; --code-min-height: 9rem; --code-max-height: 24rem }
.panel-script { --code-min-height: var(--script-height); --code-max-height: var(--script-height) }
.tab-row { display: grid; grid-template-columns: minmax(0, 1fr) auto; align-items: center; gap: .5rem }

@media (max-width: 600px) { .inputs { padding: .7rem } }
