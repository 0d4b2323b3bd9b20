@import "stet/look";

@palette { color: #5f74ff; gray: cool }

:root { --radius: 6px; --script-height: 16rem }

/* On a wide screen the page fills the window, and each side scrolls by itself. */
@media screen and (min-width: 900px) {
  :root { --script-height: calc(100dvh - 13.25rem) }
  .app > main { height: calc(100dvh - 3.5rem) }
}
