/* The top stays still as the boxes come and go, so the text doesn't move under the caret. */
.workbench { width: 49rem; max-width: calc(100vw - 1rem); margin-top: 6dvh; max-height: 90dvh }
form { grid-template-columns: minmax(0, 1fr); max-width: none }
h2, p { margin: 0 }
details { border: 0 }
textarea { width: 100%; max-height: 45dvh; font-family: var(--font-mono, monospace) }
