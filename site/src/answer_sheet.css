.parts > li[aria-current] {
  --tone: var(--primary-text);
  border-color: var(--primary);
  box-shadow: 0 0 0 3px color-mix(in oklab, var(--primary) 14%, transparent);
}
.parts > .later { border-style: dashed }
.later :global(h3) { color: var(--muted-foreground) }

.input { max-width: 20rem; height: 2.75rem }
input { font-size: 1.2rem; font-variant-numeric: tabular-nums }
progress { width: 100% }
