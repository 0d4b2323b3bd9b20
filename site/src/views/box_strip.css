.boxes { display: flex; flex-wrap: wrap; gap: .75rem 1rem }
.more { margin-top: .75rem }

figure { position: relative; margin: 0; max-width: 100%; min-width: 9rem }

/* A caption wraps at its box's width, between its parts, and never widens the figure. */
figcaption { contain: inline-size; margin-top: .25rem; font-size: .75rem; color: var(--muted-foreground) }
figcaption > * { white-space: nowrap }
figcaption b { font-weight: 600 }
figcaption :global(svg) { margin-inline-end: .125rem }
