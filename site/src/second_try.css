.way-back {
  min-height: 2.6rem;
  font-size: 1rem;
  background: var(--paper);
  box-shadow: 0 0 0 1px rgb(60 36 12 / 0.22);
}

@media (orientation: portrait), (max-height: 32rem), (min-width: 64rem) and (max-height: 43rem) {
  .way-back { min-height: 2.35rem; font-size: 0.94rem }
  .way-back + :global(.tag) { margin-top: 0.45rem }
}
