.strip { display: flex; flex-wrap: wrap; gap: 0.25rem }
.strip > span {
  display: inline-flex;
  align-items: center;
  justify-content: center;
  gap: 0.15rem;
  width: 2.4rem;
  padding-block: 0.15rem;
  border-radius: 0.35rem;
  background: color-mix(in oklab, var(--tone) 12%, transparent);
  color: var(--tone);
}
.strip i { font: italic 600 0.95rem var(--font-heading) }
