.tag {
  position: relative;
  margin-top: 0.5rem;
  padding: 2.3rem 1.3rem 0.9rem;
  background: var(--paper);
  border-radius: 2.6rem 2.6rem 0.4rem 0.4rem;
  corner-shape: bevel bevel round round;
  box-shadow: 0 1px 2px rgb(60 36 12 / 0.3), 0 6px 14px rgb(60 36 12 / 0.14);
  rotate: -1.5deg;
  transform-origin: 50% 1.2rem;

  /* This is the eyelet. */
  &::before {
    content: "";
    position: absolute;
    top: 0.6rem;
    left: calc(50% - 0.6rem);
    box-sizing: border-box;
    width: 1.2rem;
    height: 1.2rem;
    border: 0.28rem solid #c69a55;
    border-radius: 50%;
    background: #e6d8bd;
  }

  h2 {
    margin: 0;
    font-size: 0.8rem;
    letter-spacing: 0.14em;
    text-align: center;
    color: #8f2f28;
  }
}

.gauges {
  grid-area: gauges;
  display: grid;
  align-content: start;
  gap: 1rem;
  padding-top: 0.75rem;

  p { margin: 0 0 0.3rem }
  b { font-size: 1.7rem; line-height: 1; font-variant-numeric: lining-nums tabular-nums }
}

.gauges .target {
  grid-column: 1 / -1;
  margin: 0;
  padding: 0.15rem 0.3rem;
  border-radius: 0.3rem;
  text-align: center;
  text-wrap: wrap;
  color: #fff;
  background: #2d3a63;
}

#to-leave { white-space: nowrap }

.pips {
  display: flex;
  gap: 2%;

  span {
    flex: 0 1 1.2rem;
    aspect-ratio: 1;
    border-radius: 50%;
    background: radial-gradient(#2c190e 45%, #c48f4b 62%);
    transition: border-radius 0.4s, rotate 0.4s;
  }

  .mended {
    border-radius: 15%;
    background: repeating-conic-gradient(#c5302c 0 25%, #f3d3cb 0 50%) 0 0 / 50% 50%;
    rotate: 8deg;
  }
}

/* The spool is a wooden core between two flanges, and its span is the thread. */
.spool {
  display: flex;
  align-items: center;
  height: 2.6rem;
  border-inline: 0.55rem solid #9b6b38;
  border-radius: 0.3rem;
  background: linear-gradient(#b98b54, #e3bf88 40%, #a87a45) center / 100% 36% no-repeat;

  span {
    height: 76%;
    border-radius: 0 0.3rem 0.3rem 0;
    background:
      linear-gradient(rgb(80 50 10 / 0.3), transparent 35%, rgb(80 50 10 / 0.42)),
      repeating-linear-gradient(96deg, #fff0b4 0 3px, #c9ad62 3px 4px);
  }
}

.aims {
  grid-column: 1 / -1;
  display: flex;
  flex-wrap: wrap;
  column-gap: 0.3em;
  margin-top: -0.6rem;
  font-size: 0.88rem;
  color: var(--faded-ink);
}

.extras { grid-area: extras; display: flex; align-items: end; gap: 0.1rem }
.extras button { min-height: 2.6rem; font-size: 1rem }
