.instructions { max-width: 36rem }
.instructions li { font-weight: 600 }
.instructions li > :global(svg) { width: 1.4rem; height: 1.4rem; color: var(--primary-text) }
.instructions small { font-size: 1em; font-weight: normal; white-space: normal }
