.close-up { width: min(62rem, 94vw); max-width: none }

/* The photo is as large as it can be with its caption in view. */
.sides {
  display: grid;
  grid-template-columns: min(58%, 100dvh - 11rem) minmax(0, 1fr);
  gap: 1rem 2rem;
  align-items: center;
  padding: 0.5rem;
}

h3 { margin: 1.1rem 0 0; font-size: 0.8rem; letter-spacing: 0.1em; color: var(--faded-ink) }
.again { margin-top: 1.25rem }

@media (orientation: portrait) {
  .sides { grid-template-columns: minmax(0, 55dvh); justify-content: center }
}

@media (max-width: 32rem), (max-height: 32rem) {
  .close-up { max-height: calc(100dvh - 0.8rem); padding: 0.4rem }
  .close-up h2 { font-size: 1.25rem }
  h3 { margin-top: 0.4rem; font-size: 0.72rem }
  blockquote { margin: 0.1rem 0 0; font-size: 0.9rem; line-height: 1.2 }
  .writer { font-size: 0.8rem }
  .again { margin-top: 0.2rem }
}

/* On a phone that's held sideways the words may have to scroll, and the photo stays put. */
@media (orientation: landscape) and (max-height: 32rem) {
  .sides { grid-template-columns: min(50%, 100dvh - 4.6rem) minmax(0, 1fr); column-gap: 1rem }
  .words { max-height: calc(100dvh - 2.8rem); overflow-y: auto }
}
