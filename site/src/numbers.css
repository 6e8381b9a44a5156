.amount { color: var(--muted-foreground); font-variant-numeric: tabular-nums; overflow-wrap: anywhere }
.amount b { color: var(--foreground); font-size: 1.15em; font-weight: 600 }

.starting-numbers { display: block }
.starting-numbers > div {
  display: flex;
  align-items: baseline;
  justify-content: space-between;
  gap: 1rem;
  padding-block: 0.5rem;
}
.starting-numbers > div + div { border-top: 1px dashed var(--border) }
dt { color: var(--foreground); font-size: 1em }
dd { margin: 0; text-align: end }
