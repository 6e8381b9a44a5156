@import "stet/look";

/* The build works out the page's colors from this one. `stet doc PAGE-PARTS.look` has the other settings, and the classes. */
@palette { color: #2f4fb5 }

:root { --font-heading: Charter, "Bitstream Charter", "Iowan Old Style", Georgia, serif }

.short-form { max-width: 28rem }

.sign-in { width: 100%; max-width: 24rem; margin-inline: auto }
.signed-out { visibility: hidden }
.sign-in-again { width: 26rem; border: 0; background: none; box-shadow: none }
.sign-in-again[open] { display: grid; gap: 1rem }
.sign-in-again > .row { order: -1 }
.sign-in-again::backdrop { background: var(--background) }
fieldset[name=code] { display: contents }

/* A main column, and a narrower one that stays in view beside it. */
.with-aside { max-width: none; display: grid; gap: 2rem; align-items: start; grid-template-columns: minmax(0, 1fr) }
@media (min-width: 60rem) {
  .with-aside { grid-template-columns: minmax(0, 1fr) 21rem }
  .with-aside > aside { grid-area: 1 / 2; position: sticky; top: 5rem; max-height: calc(100dvh - 6rem); overflow-y: auto }
}

/* For a name that's wider than a whole line. `anywhere` would let a long name squeeze a number in two. */
.with-aside { overflow-wrap: break-word }

.closing-note { color: var(--primary-text); font-weight: 600 }
.tinted { background: color-mix(in oklab, var(--primary) 4%, var(--card)) }

/* A part's letter, in a ring. */
.letter {
  display: grid;
  place-content: center;
  flex: none;
  width: 2rem;
  height: 2rem;
  border: 1.5px solid currentColor;
  border-radius: 50%;
  color: var(--tone, var(--muted-foreground));
  font: italic 600 1.05rem var(--font-heading);
}

.setting { max-width: 46rem; font: 1.2rem/1.5 var(--font-heading); white-space: pre-line }
.setting:empty { display: none }

/* Parts are set out as on a printed paper, with the letter in the margin and the marks at the end. */
.parts { display: grid; gap: 0.75rem; padding: 0; outline: none }
.parts > li {
  display: grid;
  grid-template-columns: auto minmax(0, 1fr) auto;
  gap: 0.5rem 0.875rem;
  align-items: baseline;
  margin: 0;
  padding: 1rem;
  border: 1px solid var(--border);
  border-radius: var(--radius);
}
.parts > li > :nth-child(n + 4) { grid-column: 2 / -1 }
.parts h3 { margin: 0; text-wrap: pretty; font: 1.15rem/1.4 var(--font-heading); letter-spacing: 0 }
.marks { color: var(--muted-foreground); white-space: nowrap }

/* Each verdict has one color, wherever it's shown. */
.is-right { --tone: light-dark(#15753c, #63d08d) }
.is-followed { --tone: light-dark(#2f4fb5, #9db3ff) }
.is-wrong { --tone: light-dark(#bd2c2c, #ff938c) }
.is-revealed { --tone: light-dark(#9a5b00, #f0bb5c) }
.is-unanswered { --tone: light-dark(#666b78, #a3a8b5) }

.verdict { display: inline-flex; align-items: center; gap: 0.3rem; color: var(--tone); font-weight: 600 }
.verdict-key { gap: 0.25rem 1.25rem; font-size: 0.9em }

/* A mark book's headings are exams' titles, and a refused paste is quoted as it was typed. */
.mark-book th, .mark-book th * { white-space: normal }
.paste-form { overflow-wrap: anywhere }
