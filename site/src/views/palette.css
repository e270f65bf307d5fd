.tray { display: grid; grid-template-columns: 1fr 1fr; gap: 0.4rem }

.tray button {
  display: grid;
  justify-content: center;
  justify-items: center;
  gap: 0;
  padding: 0.35rem 0.25rem 0.25rem;
  border: 1px solid var(--rule);
  border-radius: 6px;
  font-size: 0.8rem;
}

.tray button:hover { background: var(--paper) }
.tray button[aria-pressed="true"] { border-color: var(--primary); background: var(--paper); box-shadow: 0 0 0 1px var(--primary); font-weight: 600 }
.tray svg { width: clamp(2.4rem, 7.5dvh, 5rem); height: auto; overflow: visible }

.key { display: grid; gap: 0.5rem }
.key p { margin: 0; color: var(--muted-foreground); font-size: 0.8rem }
.solid { fill: var(--paper); stroke: var(--ink); stroke-linejoin: round }
.stroke { fill: none; stroke: var(--pencil); stroke-width: 1.8; stroke-linecap: round; stroke-linejoin: round }

@media (max-width: 62rem) {
  .tray { grid-template-columns: repeat(10, minmax(5.2rem, 1fr)); padding: 2px; overflow-x: auto }
  .tray svg { width: 2.4rem }
  legend, .key { display: none }
}

/* The chosen mineral keeps its paper in a high-contrast theme, so it has to keep its ink too. */
@media (forced-colors: active) {
  .tray button[aria-pressed="true"] { color: var(--ink) }
}
