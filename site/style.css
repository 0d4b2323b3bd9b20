@import "stet/look";

@palette { color: #5f74ff; gray: cool }

:root { --radius: 6px; --script-height: 16rem }

.top-bar {
  display: flex;
  align-items: center;
  gap: 1rem;
  height: 3.5rem;
  padding-inline: 1rem;
  border-bottom: 1px solid var(--border);
  background: #0d1033;
}
.top-bar p { margin: 0 }

@media (max-width: 1100px) { .top-bar p { display: none } }

/* On a wide screen the page fills the window, and each side scrolls by itself. */
@media screen and (min-width: 900px) {
  :root { --script-height: calc(100dvh - 13.25rem) }
  .app > main { height: calc(100dvh - 3.5rem) }
}
