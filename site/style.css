@import "stet/look";

@palette { color: #f5b81f; gray: warm }

:root { --font-size: 14px; }
html, body { margin: 0; height: 100%; overflow: hidden; }
main { display: grid; grid-template: minmax(0, 1fr) auto / minmax(0, 1fr); height: 100dvh; }

.stage { position: relative; overflow: hidden; background: #4b4a2c; }
.stage canvas { position: absolute; inset: 0; width: 100%; height: 100%; touch-action: none; }

/* The words float over the picture, and let the pointer through to it. */
.stage header {
  position: absolute;
  inset: 0.75rem auto auto 0.75rem;
  max-width: min(25rem, 100% - 1.5rem);
  padding: 0.5rem 0.8rem;
  border-radius: var(--radius);
  color: #fff8ea;
  background: rgb(26 22 18 / 0.78);
  pointer-events: none;
}

.stage h1 { margin: 0; font-size: 1.05rem; }
.notice { position: absolute; inset: 45% 1rem auto; text-align: center; }
.toasts { --toasts-inset: 0.25rem auto auto 27rem; }

@media (max-width: 62rem) {
  .toasts { --toasts-inset: 5.5rem auto auto 0.25rem; }
}
