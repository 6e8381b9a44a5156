.score { color: var(--muted-foreground); font: 1.25rem var(--font-heading); text-align: center }
.score:focus { outline: none }
.score b { color: var(--foreground); font-size: 3.5rem; line-height: 1 }
.note { text-align: center }
.saved { color: var(--tone); font-weight: 600; text-align: center }

.parts > .marked { border-inline-start: 4px solid var(--tone); break-inside: avoid }
.marked :global(.marks) { color: var(--tone); font-size: 1.05rem; font-weight: 600 }

.workings { display: grid; grid-template-columns: 6rem minmax(0, 1fr); gap: 0.2rem 0.75rem }
.workings > * { margin: 0; font-size: 1em }
.workings dd { font-variant-numeric: tabular-nums }

/* Beside its label, the longest number wouldn't fit on a line. */
@media (max-width: 30rem) {
  .workings { grid-template-columns: minmax(0, 1fr) }
}
