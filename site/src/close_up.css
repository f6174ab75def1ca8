.close-up { width: min(62rem, 94vw); max-width: none }

/* The photo is as large as it can be with its caption in view. */
.sides {
  display: grid;
  grid-template-columns: min(58%, 100dvh - 11rem) minmax(0, 1fr);
  gap: 1rem 2rem;
  align-items: center;
  padding: 0.5rem;
}

h3 { margin: 1.1rem 0 0; font-size: 0.8rem; letter-spacing: 0.1em; color: var(--faded-ink) }
.again { margin-top: 1.25rem }
