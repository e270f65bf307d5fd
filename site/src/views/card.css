.label-card { display: grid; gap: 0.5rem; padding: 0.75rem 0.9rem; border: 3px double var(--rule); background: var(--paper) }
header { display: flex; align-items: start; justify-content: space-between }
.chosen { border-color: var(--pencil) }
p { margin: 0 }
hgroup p, .advice { color: var(--muted-foreground); font-size: 0.85rem }
.euler, .advice { text-align: center }
.euler { font: italic 1rem var(--font-heading) }

.diagram { width: 100%; height: 7.5rem; overflow: visible }
.diagram path { fill: none; stroke: var(--ink); stroke-linecap: round; vector-effect: non-scaling-stroke }
.diagram .far { stroke-dasharray: 2 3; opacity: 0.3 }
.diagram text { fill: var(--primary-text); font-family: var(--font-heading); font-style: italic; font-weight: 600; text-anchor: middle; dominant-baseline: middle }

.angles :global(:is(th, td)) { height: auto; padding: 0.2rem 0.4rem; background: none }
.angles :global(td:first-child) { font: italic 1rem var(--font-heading) }

/* A high-contrast theme would recolor the paper and not the ink. The shadow is the paper's margin. */
@media (forced-colors: active) {
  .diagram { forced-color-adjust: none; background: var(--paper); box-shadow: 0 0 0 0.3rem var(--paper) }
}
