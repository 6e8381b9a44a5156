.chain { flex: none; overflow-x: auto }
svg { display: block; max-width: 100%; margin-inline: auto }
path { fill: none; stroke: var(--tone); stroke-width: 2.5 }
circle { fill: var(--tone) }
text { fill: var(--background); font: italic 600 16px var(--font-heading); text-anchor: middle }
