.bar { display: flex; gap: 2px; overflow: hidden; border-radius: 0.4rem }
.bar > span {
  display: flex;
  flex-basis: 0;
  align-items: center;
  justify-content: center;
  gap: 0.25rem;
  min-width: 2.5rem;
  padding-block: 0.3rem;
  background: var(--tone);
  color: var(--background);
  font-weight: 600;
  print-color-adjust: exact;
}
