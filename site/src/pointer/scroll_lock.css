:global(html:has(.held-still)), .held-still :global(.side) { overflow: hidden }
