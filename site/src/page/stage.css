.stage { position: relative; overflow: hidden; background: #4b4a2c; }
canvas { position: absolute; inset: 0; width: 100%; height: 100%; touch-action: none; outline-offset: -2px; }

/* The words float over the picture, and let the pointer through to it. */
header {
  position: absolute;
  inset: 0.75rem auto auto 0.75rem;
  max-width: min(25rem, 100% - 1.5rem);
  padding: 0.5rem 0.8rem;
  border-radius: var(--radius);
  color: #fff8ea;
  background: rgb(26 22 18 / 0.78);
  pointer-events: none;
}

h1 { margin: 0; font-size: 1.05rem; }
header p { margin: 0.1rem 0 0; font-size: 0.88rem; line-height: 1.35; }
.notice { position: absolute; inset: 45% 1rem auto; text-align: center; }

/* The buttons are laid out together, so the zoom buttons go up a row if there's no room for all. */
.corners {
  position: absolute;
  inset: auto 0.5rem 0.5rem 0.75rem;
  display: flex;
  flex-wrap: wrap-reverse;
  align-items: flex-start;
  gap: 0.4rem 0.25rem;
  pointer-events: none;
}

.corners > :global(div) { pointer-events: auto; }
.corners :global(.zoomable-buttons) { position: static; margin-inline-start: auto; }

.extras { display: flex; gap: 0.4rem; margin-bottom: 0.25rem; }
.extras :global(button) { color: #fff8ea; background: rgb(26 22 18 / 0.85); border-color: transparent; }
.extras :global(button[aria-pressed="true"]) { color: var(--primary-foreground); background: var(--primary); }
