.sheet {
  grid-area: sheet;
  position: relative;
  display: grid;
  grid-template: minmax(0, 1fr) auto / minmax(0, 1fr);
  margin: 0;
  border-radius: 3px;
  background: var(--paper);
  box-shadow: 0 0 0 1px var(--rule), 0 8px 28px -10px #4a3b2066;
  user-select: none;
}

.paper { grid-area: 1 / 1; width: 100%; height: 100%; touch-action: none }
.tool-draw { cursor: crosshair }
.tool-turn { cursor: grab }
.tool-move { cursor: move }

.invitation {
  grid-area: 1 / 1;
  place-self: center;
  color: var(--muted-foreground);
  font: italic 1.6rem/1.35 var(--font-heading);
  text-align: center;
  pointer-events: none;
}

/* The caption's height is fixed, so that the paper doesn't shift under a stroke as its words change. */
figcaption { display: grid; align-content: center; height: 4.6rem; padding: 0 1rem; text-align: center }
figcaption small { color: var(--muted-foreground); line-height: 1.25 }

figcaption strong {
  overflow: hidden;
  font: italic 1.25rem/1.4 var(--font-heading);
  text-overflow: ellipsis;
  white-space: nowrap;
}

.glaze { fill: var(--pencil); opacity: 0.16 }
.edge { fill: none; stroke: var(--pencil); stroke-width: 2.6; stroke-linecap: round }

.preview { --ink: var(--pencil); opacity: 0.6 }
.trail { fill: none; stroke: var(--pencil); stroke-width: 2.5; stroke-linecap: round; stroke-linejoin: round; vector-effect: non-scaling-stroke }
.trail.spent { opacity: 0; transition: opacity 0.5s }

/* A high-contrast theme would recolor the paper and not the ink. The caption keeps the theme's colors. */
@media (forced-colors: active) {
  .paper, .invitation { forced-color-adjust: none }
  .paper { background: var(--paper); outline: 1px solid CanvasText }
  .invitation { color: var(--ink) }
}
