@import "stet/look";

@palette { color: #1560a8; gray: warm }

:root {
  --font-size: 14px;
  --radius: 8px;

  --good: light-dark(#1c7440, #62cf8e);
  --bad: light-dark(#bf2f24, #ff8c80);

  /* The colours of the drawings. */
  --paper: light-dark(#f6f3ec, #1b1d1f);
  --ink: light-dark(#22303c, #e9edf1);
  --lawn: light-dark(#e3edc9, #3d5238);
  --lawn-shade: light-dark(rgb(58 122 64 / 0.075), rgb(0 14 6 / 0.085));
  --lawn-ink: light-dark(#34552c, #c3dbb2);
  --timber: light-dark(#8a6a45, #b39468);
  --obstacle: light-dark(#e2d2b4, #5b4c37);
  --brick: light-dark(#b5654a, #96533e);
  --floor: light-dark(#ece2d4, #2e2a26);
  --front-door: light-dark(#1560a8, #6fb1f0);
  --deck: light-dark(#fbfcfd, #58636e);
  --landing: light-dark(#d9e2ea, #424d58);
  --faulty-deck: light-dark(#fbd9d4, #6e342f);
  --ghost: light-dark(#bfdcf8, #2a5683);
  --marker: #ffb71b;
  --path: light-dark(rgb(255 253 240 / 0.55), rgb(255 253 240 / 0.14));
  --steel: light-dark(#44566a, #b7c4d1);
  --paving: light-dark(#dedbd3, #55544f);
  --dig: light-dark(#b391d0, #5b3d80);
  --fill: light-dark(#fad9a0, #94682a);
}

/* Dig is the darker, so that the two can be told apart on paper. */
.is-dig { fill: var(--dig); }
.is-fill { fill: var(--fill); }

.top {
  display: flex;
  align-items: center;
  gap: 0.5rem 1rem;
  padding: 0.5rem 1rem;
  border-bottom: 1px solid var(--border);
}

.top h1 { display: flex; align-items: center; gap: 0.5rem; margin: 0; font-size: 1.1rem; white-space: nowrap; }
.top h1 svg { box-sizing: content-box; padding: 0.3rem; border-radius: 0.4rem; color: white; background: #1560a8; }

.tagline { margin: 0; color: var(--muted-foreground); }
.tools { display: flex; gap: 0.25rem; margin-inline-start: auto; }
.no-jobs { max-width: 14rem; margin: 0.5rem; color: var(--muted-foreground); }
.unreadable { margin: 0.5rem 1rem; }

.bench { display: grid; grid-template-columns: 20rem minmax(0, 1fr) 20rem; border-bottom: 1px solid var(--border); height: calc(100dvh - 6.9rem); min-height: 36rem; }
.stage { display: flex; flex-direction: column; min-width: 0; min-height: 0; background: var(--paper); }
.controls { display: flex; flex-direction: column; min-height: 0; border-inline-end: 1px solid var(--border); }
.controls [role="tablist"] { flex: none; padding: 0.25rem 1rem 0; }
.step { position: relative; margin: 0; padding: 0 1rem 1rem; overflow-y: auto; }
.verdict { padding: 0.75rem 1rem 1rem; overflow-y: auto; border-inline-start: 1px solid var(--border); }
.bench h2 { margin: 1rem 0 0.5rem; font-size: 0.95rem; }

/* The forms. */
.pairs { display: grid; grid-template-columns: repeat(2, minmax(0, 1fr)); align-items: end; gap: 0.5rem; }
.step label { gap: 0.125rem; font-size: 0.85rem; font-weight: 400; }
.step :is(.input, select) { width: 100%; }
.step .input input { min-width: 0; text-align: end; }
.hint { margin: 0.75rem 0 0.5rem; font-size: 0.85rem; color: var(--muted-foreground); }
h2 + .hint { margin-top: -0.25rem; }
.add { width: 100%; }

@media screen and (width < 80rem) {
  .tagline { display: none; }
}

/* On a tablet or a phone, the picture stays in sight while the panels scroll under it. */
@media screen and (width < 66rem) {
  .bench { display: flex; flex-wrap: wrap; height: auto; }
  .stage { position: sticky; top: 0; z-index: 1; order: -1; width: 100%; height: 46dvh; border-bottom: 1px solid var(--border); }
  .controls, .verdict { flex: 1 1 20rem; min-width: 0; border: 0; }
  .bench :is(.controls, .verdict) * { scroll-margin-top: 48dvh; }
}

@media screen and (width < 66rem) and (height < 36rem) {
  .stage { position: static; height: 85dvh; }
}

@media screen and (width < 34rem) {
  .top { flex-wrap: wrap; gap: 0; justify-content: center; }
  .tools { flex: 1 0 100%; justify-content: space-between; }
}

/* A printout is the job sheet. */
@media print {
  .tagline, .tools, .bench { display: none; }
  .top { padding-inline: 0; }
}
