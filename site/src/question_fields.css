.question-fields { display: grid; gap: 2rem }
section:focus { outline: none }
select, textarea, .question-fields :global(input:not([type=checkbox])) { width: 100%; min-width: 0 }
textarea, label:has(textarea) { max-width: none }
.add { align-self: start; justify-self: start }

.given, .part, .part > div { display: grid; gap: 0.75rem; align-items: start }
.given { grid-template-columns: 2.5fr repeat(4, 1fr) auto; padding: 0.75rem 1rem }
.part { flex: 1; min-width: 0; padding-block: 0.5rem }
.wording { grid-template-columns: auto 1fr auto }
.formula { grid-template-columns: 1fr 4.25rem 1fr }
.marking { grid-template-columns: 2fr 1fr 1fr }
.formula, .marking { margin-inline: 2.75rem }

/* These line up with the fields, and not with the fields' labels. */
.given > button, .wording > button, .wording > .letter { margin-top: 1.6rem }

@media (max-width: 40rem) {
  .given { grid-template-columns: repeat(4, 1fr) }
  .given > :global(:first-child) { grid-column: span 3 }
  .given > button { grid-area: 1 / 4; justify-self: end }
  .formula, .marking { margin-inline: 0; grid-template-columns: 1fr 1fr }
  .formula > *, .marking > label { grid-column: span 2 }
}
