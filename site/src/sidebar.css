.tag {
  grid-area: letter;
  position: relative;
  margin-top: 0.5rem;
  padding: 2.3rem 1.3rem 0.9rem;
  background: var(--paper);
  border-radius: 2.6rem 2.6rem 0.4rem 0.4rem;
  corner-shape: bevel bevel round round;
  box-shadow: 0 1px 2px rgb(60 36 12 / 0.3), 0 6px 14px rgb(60 36 12 / 0.14);
  rotate: -1.5deg;
  transform-origin: 50% 1.2rem;

  /* This is the eyelet. */
  &::before {
    content: "";
    position: absolute;
    top: 0.6rem;
    left: calc(50% - 0.6rem);
    box-sizing: border-box;
    width: 1.2rem;
    height: 1.2rem;
    border: 0.28rem solid #c69a55;
    border-radius: 50%;
    background: #e6d8bd;
  }

  h2 {
    margin: 0;
    font-size: 0.8rem;
    letter-spacing: 0.14em;
    text-align: center;
    color: #8f2f28;
  }

  blockquote {
    margin: 0.5rem 0 0.3rem;
    padding: 0;
    border: 0;
    font-size: 1.12rem;
    font-style: italic;
    line-height: 1.4;
    color: #2d3a63;
  }

  p { margin: 0; text-align: right; color: var(--faded-ink) }
}
