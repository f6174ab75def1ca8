.homecoming { width: min(48rem, 94vw); max-width: none }

.card-sides {
  display: grid;
  grid-template-columns: repeat(auto-fit, minmax(min(16rem, 100%), 1fr));
  gap: 1.25rem 2.25rem;
  align-items: center;
  padding: 0.5rem;
}

#verdict { margin: 1.25rem 0 }
#comparison { margin: 1.25rem 0 -0.75rem; font-weight: 600 }

/* A phone on its side has the photo beside the words, so that both are in view. */
@media (orientation: landscape) and (max-height: 32rem) {
  .homecoming { max-height: calc(100dvh - 0.8rem); padding: 0.4rem }
  .homecoming h2 { font-size: 1.25rem }
  .card-sides { grid-template-columns: min(40%, 100dvh - 4.6rem) minmax(0, 1fr); column-gap: 1rem }
  blockquote, p { font-size: 0.9rem; line-height: 1.2 }
  #verdict { margin: 0.4rem 0 }
  #comparison { margin: 0.4rem 0 0 }
}
