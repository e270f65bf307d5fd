/* The row lies over the paper, which can still be drawn on between the two groups. */
.tools { position: absolute; inset: 0.6rem 0.6rem auto; display: flex; justify-content: space-between; pointer-events: none }
.tools > div { pointer-events: auto }
.view-buttons { display: flex; border-radius: var(--radius); background: var(--paper) }

@media (max-width: 30rem) {
  .segmented :global(svg) { display: none }
}

/* A high-contrast theme's buttons and focus rings need its own background round them. */
@media (forced-colors: active) {
  .tools > div { margin: -5px; border: 5px solid Canvas }
}
