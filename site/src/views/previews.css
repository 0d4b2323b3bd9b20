.message { padding-block: 1rem; border-bottom: 1px solid var(--border) }
.message > header { display: flex; flex-wrap: wrap; align-items: center; gap: .25rem .75rem; margin-bottom: .625rem }
.message h2 { margin: 0; font-size: 1rem }

.boxes { display: flex; flex-wrap: wrap; gap: .75rem 1rem }
figure { position: relative; margin: 0; max-width: 100% }
figcaption { margin-top: .25rem; font-size: .8125rem; color: var(--muted-foreground) }
