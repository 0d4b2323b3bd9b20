.inputs { display: grid; grid-template-columns: minmax(0, 1fr); align-content: start; gap: .75rem; padding: 1rem }
.panel { display: grid; grid-template-columns: minmax(0, 1fr); gap: .75rem; margin: 0; padding: 0; --code-min-height: 9rem; --code-max-height: 24rem }
.panel-script { --code-min-height: var(--script-height); --code-max-height: var(--script-height) }
.tab-row { display: grid; grid-template-columns: minmax(0, 1fr) auto; align-items: center; gap: .5rem }

/* The tabs wrap where there's no room, so that none is scrolled out of sight. */
.tab-row :global([role=tablist]) { flex-wrap: wrap; row-gap: 0 }

@media (max-width: 600px) {
  .inputs { padding: .7rem }
  .tab-row :global([role=tablist]) { column-gap: .75rem }
  .tab-row :global([role=tab]) { font-size: .8125rem }
}
