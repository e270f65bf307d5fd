.shading { display: grid; gap: 0.6rem }
header { display: flex; align-items: center; justify-content: space-between }
.segmented { display: flex; width: 100% }
.segmented button { flex: auto; padding-inline: 0.4rem }

.lamp { display: grid; grid-template-columns: 4.75rem minmax(0, 1fr); align-items: center; gap: 0 0.5rem }
.ball { grid-row: span 2; width: 100%; stroke: var(--ink); stroke-width: 1.5; cursor: grab; touch-action: none }
