.panel {
  display: grid;
  grid-template-columns: minmax(14.5rem, 1fr) minmax(0, 2.6fr) 10rem 10.5rem;
  gap: 0.75rem 1.1rem;
  padding: 0.7rem 1.1rem 0.8rem;
  background: var(--background);
  font-variant-numeric: tabular-nums;
}

section { display: flex; flex-direction: column; justify-content: space-between; gap: 0.25rem; min-width: 0; }
h2 { margin: 0; font-size: 0.7rem; letter-spacing: 0.08em; text-transform: uppercase; color: var(--muted-foreground); }
small { font-size: 0.72rem; line-height: 1.25; color: var(--muted-foreground); }

.slider { display: flex; align-items: center; gap: 0.6rem; white-space: nowrap; }
.slider span { flex: none; min-width: 4.2rem; }
.slider :global(input) { width: 100%; min-width: 0; }

.heading { display: flex; align-items: baseline; justify-content: space-between; gap: 0.6rem; line-height: 1; }

/* It always has room for two lines, so that a warning doesn't resize the picture. */
.verdict { min-height: 2rem; margin: 0; line-height: 1rem; }
.verdict strong { margin-inline-end: 0.2rem; color: #7fd69a; }
.verdict .is-off { color: #ff7a66; }
.verdict small { line-height: 1; color: var(--foreground); }

.reading { display: flex; align-items: center; gap: 0.6rem; }
.reading strong { font-size: 1.7rem; line-height: 1; color: var(--primary-text); }
.chart { width: 100%; height: 2.2rem; border-radius: 4px; background: var(--muted); }
.chart line, .chart polyline { fill: none; vector-effect: non-scaling-stroke; }
.chart line { stroke: var(--foreground); stroke-dasharray: 3 4; opacity: 0.6; }
.chart polyline { stroke: var(--primary-text); stroke-width: 2; stroke-linejoin: round; }

/* Each column is wide enough for the longest name, and they wrap if there's no room for nine. */
ol { flex: 1; display: grid; grid-template-columns: repeat(auto-fit, minmax(5.1em, 1fr)); grid-auto-rows: 1fr; gap: 0.3rem 0.15rem; font-size: 0.72rem; margin: 0; padding: 0; list-style: none; }
li { display: flex; flex-direction: column; margin: 0; text-align: center; line-height: 1.3; white-space: nowrap; }
.bar { flex: 1; display: flex; flex-direction: column; justify-content: end; min-height: 3.6rem; }
.bar div { flex: none; min-height: 6px; margin: 2px 0 4px; border-radius: 3px; transition: height 0.8s; }
.is-buried, .is-worked_out { opacity: 0.55; }
.is-cut_off .share { color: #ff7a66; font-weight: 700; }

dl { display: grid; grid-template-columns: 1fr auto; gap: 0; margin: 0; line-height: 1.45; }
dt, dd { margin: 0; font-size: 0.85rem; }
dd { text-align: end; }
.sum { border-top: 1px solid var(--border); font-weight: 700; }

.segmented button { flex: 1; padding-inline: 0; }
.segmented { display: flex; width: 100%; }

@media (max-width: 62rem) {
  .panel { grid-template-columns: 1fr 1fr; max-height: var(--panel-max-height); overflow-y: auto; }
  .blend, .strata { grid-column: 1 / -1; }
}

/* The layers take two rows here, so they go below the controls. */
@media (max-width: 36rem) {
  .strata { order: 1; }
}
