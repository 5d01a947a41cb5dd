@import "stet/look";

@palette { color: #f5b81f; gray: warm }

/* In a narrow window the panel scrolls once it's this high, and the picture has the rest. */
:root { --font-size: 14px; --panel-max-height: 48dvh; }
html, body { margin: 0; height: 100%; overflow: hidden; }
main { display: grid; grid-template: minmax(0, 1fr) auto / minmax(0, 1fr); height: 100dvh; }

.toasts { --toasts-inset: 0.25rem auto auto 27rem; }

@media (max-width: 62rem) {
  /* Messages stop short of the picture's buttons, and any more are scrolled to. They begin below
     the hint, unless that leaves no room for one. */
  .toasts {
    --buttons-height: 3.25rem;
    --end: calc(100dvh - var(--panel-max-height) - var(--buttons-height));
    --start: clamp(0rem, var(--end) - 6rem, 5.5rem);
    --toasts-inset: var(--start) auto auto 0.25rem;
    max-height: calc(var(--end) - var(--start)) !important;
    overflow-y: auto;
  }
}

/* The buttons may take two rows here. */
@media (max-width: 26rem) {
  .toasts { --buttons-height: 5.5rem; }
}

/* The mine stays in view beside the board, so that its trucks can be matched with the figures. It's
   no taller than its rows, and stops short of the panel. */
dialog.board {
  inset: 0.75rem auto auto 0.75rem;
  margin: 0;
  width: 29rem;
  max-width: calc(100vw - 1.5rem);
  max-height: max(100dvh - 12.5rem, 70dvh);
  padding: 1rem;
  font-variant-numeric: tabular-nums;
}

dialog.board :is(th, td) { height: auto; padding: 0.3rem 0.25rem; }
dialog.board th button { margin-inline: 0; padding-inline: 0; }
dialog.board::backdrop { background: transparent; backdrop-filter: none; }
dialog.board .badge { margin-inline-start: 0.5rem; }

/* This keeps the columns still as the badge moves from row to row. */
dialog.board tr > :first-child { width: 9.5em; }

/* On a phone, the room that's kept for the sorting arrows would push the last column out. */
@media (max-width: 31rem) {
  dialog.board :is(table, th, .badge) { font-size: 0.72rem; }
  dialog.board :is(th, td) { padding-inline: 0.1rem; }
  dialog.board th:not([aria-sort]) svg { display: none; }
  dialog.board .badge { margin-inline-start: 0.2rem; padding-inline: 0.2rem; }
}
