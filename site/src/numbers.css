.fraction { display: inline-block }
.amount { color: var(--muted-foreground); font-variant-numeric: tabular-nums }
.amount b { color: var(--foreground); font-size: 1.15em; font-weight: 600 }

/* A number goes below its name if the two don't fit side by side. */
.starting-numbers { display: block }
.starting-numbers > div {
  display: flex;
  flex-wrap: wrap;
  align-items: baseline;
  gap: 0 1rem;
  padding-block: 0.5rem;
}
.starting-numbers > div + div { border-top: 1px dashed var(--border) }
dt { flex: 1 1 7rem; max-width: 100%; color: var(--foreground); font-size: 1em }
dd { margin: 0; margin-inline-start: auto; text-align: end }
