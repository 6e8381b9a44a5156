.solution { display: grid; gap: 0.5rem; padding: 0; font-variant-numeric: tabular-nums }
.solution li { display: flex; align-items: center; gap: 0.75rem; margin: 0 }
.solution p { min-width: 0 }
