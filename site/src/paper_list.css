.papers {
  display: grid;
  grid-template-columns: repeat(auto-fill, minmax(min(20rem, 100%), 1fr));
  gap: 1rem;
  padding: 0;
}
.papers > li { position: relative; display: flex; flex-direction: column; gap: 0.25rem; margin: 0 }
.papers > li:hover { border-color: var(--primary) }

h3, p { margin: 0 }
h3 { font: 600 1.3rem var(--font-heading) }
h3 a { color: inherit; text-decoration: none }
h3 a::after { content: ""; position: absolute; inset: 0 }  /* The whole card is the link. */

.standing { margin-top: auto; padding-top: 1rem; color: var(--muted-foreground) }
.standing b { color: var(--foreground); font: 600 2rem/1 var(--font-heading) }
