.fields { grid-area: fields; display: grid; grid-template-columns: 1fr 1fr; align-content: start; gap: 0.6rem }
.fields input:not([type="checkbox"]) { width: 100%; min-width: 0 }
.segmented, .tints { grid-column: span 2 }
.segmented { display: flex; width: 100% }
.segmented button { flex: auto; padding-inline: 0.4rem }

.stage { grid-area: stage; display: grid; grid-template: minmax(0, 1fr) / minmax(0, 1fr); padding: 0.5rem; border-radius: var(--radius); background: var(--desk) }
.print { width: 100%; height: 100%; stroke-linecap: round; stroke-linejoin: round }
.print rect { fill: white }
.spinner, .alert { place-self: center }

footer { grid-area: footer; display: flex; flex-wrap: wrap; align-items: center; justify-content: end; gap: 0.5rem; margin: 0 }
footer p { flex: 1 1 15rem; min-height: 1.5em; margin: 0; font-variant-numeric: tabular-nums }
