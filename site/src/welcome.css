.welcome {
  display: grid;
  grid-template-columns: repeat(auto-fit, minmax(min(22rem, 100%), 1fr));
  gap: 2rem 4rem;
  place-content: center;
  align-items: center;
  max-width: 62rem;
  min-height: 100dvh;
  margin-inline: auto;
  padding: 1.5rem;
}
.name { color: var(--primary-text); font-size: 1.1rem; font-weight: 600 }
h1 { font-size: clamp(2rem, 5vw, 3rem); line-height: 1.1 }
