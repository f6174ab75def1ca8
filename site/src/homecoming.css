.homecoming { width: min(48rem, 94vw); max-width: none }

.card-sides {
  display: grid;
  grid-template-columns: repeat(auto-fit, minmax(min(16rem, 100%), 1fr));
  gap: 1.25rem 2.25rem;
  align-items: center;
  padding: 0.5rem;
}

#verdict { margin: 1.25rem 0 }
#comparison { margin: 1.25rem 0 -0.75rem; font-weight: 600 }
