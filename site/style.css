@import "stet/look";

@palette { color: #f5b81f; gray: warm }

:root { --font-size: 14px; }
html, body { margin: 0; height: 100%; overflow: hidden; }
main { display: grid; grid-template: minmax(0, 1fr) auto / minmax(0, 1fr); height: 100dvh; }

.toasts { --toasts-inset: 0.25rem auto auto 27rem; }

@media (max-width: 62rem) {
  .toasts { --toasts-inset: 5.5rem auto auto 0.25rem; }
}

/* The mine stays in view behind the board, so that its trucks can be matched with the figures. */
dialog.board { width: min(36rem, 100vw); font-variant-numeric: tabular-nums; }
dialog.board::backdrop { background: transparent; backdrop-filter: none; }
dialog.board .badge { margin-inline-start: 0.5rem; }
