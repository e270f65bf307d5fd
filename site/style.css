@import "stet/look";

@palette { color: #6b44a3; gray: warm }

:root {
  --font-heading: "Iowan Old Style", "Palatino Linotype", Palatino, Georgia, "Liberation Serif", serif;
  --font-size: 14px;
  --desk: #efe9dd;
  --paper: #fdfbf5;
  --ink: #241d2b;
  --rule: #d6ccb9;
  --pencil: #2b6cd4;
}

body { background: var(--desk) }

.studio {
  display: grid;
  grid-template: "bar bar bar" auto "minerals sheet settings" minmax(0, 1fr) / 13.5rem minmax(0, 1fr) 19rem;
  gap: 0.75rem 1.25rem;
  height: 100dvh;
  padding: 0.75rem 1.25rem 1.25rem;
  background: var(--desk);
  color: var(--ink);
}

.studio > header { grid-area: bar; display: flex; flex-wrap: wrap; align-items: center; gap: 0.5rem }
.studio h1 { margin: 0 auto 0 0; font-size: 1.6rem; font-weight: 500; letter-spacing: 0 }

.studio :is(h2, legend) {
  margin: 0;
  padding: 0;
  font: italic 500 1.15rem var(--font-heading);
}

.studio fieldset { min-width: 0; margin: 0; padding: 0; border: 0 }
.studio legend { margin-bottom: 0.5rem }

/* The padding leaves room for focus rings inside the part that scrolls. */
.side { display: flex; flex-direction: column; gap: 1rem; margin: -4px; padding: 4px; overflow-y: auto }
.side.minerals { grid-area: minerals }
.side.settings { grid-area: settings }

.studio .segmented { background: #e4dccb }
.keys dl { margin-top: 0.5rem }
.sheets button { height: auto; max-width: calc(100vw - 2rem); white-space: normal }

.inks { fill: none; stroke: var(--ink); stroke-linecap: round }

@media (max-width: 62rem) {
  .studio {
    grid-template: "bar" auto "minerals" auto "sheet" min(100vw + 5rem, 85dvh) "settings" auto / minmax(0, 1fr);
    height: auto;
    padding: 0.75rem;
  }

  .studio h1 { font-size: 1.3rem }
}

/* Without their icons, the buttons that have words fit one row of a phone. */
@media (max-width: 30rem) {
  .studio > header .ghost:not(.icon) { padding-inline: 0.5rem }
  .studio > header .ghost:not(.icon) svg { display: none }
}

dialog.printing {
  display: grid;
  grid-template: "title title" auto "fields stage" clamp(16rem, 62dvh, 32rem) "footer footer" auto / 16rem minmax(0, 1fr);
  gap: 0.9rem 1.25rem;
  width: 52rem;
  max-width: calc(100vw - 1rem);
}

dialog.printing > * { margin: 0 }

@media (max-width: 40rem) {
  dialog.printing { grid-template: "title" auto "fields" auto "stage" 14rem "footer" auto / minmax(0, 1fr); gap: 0.6rem }
}
