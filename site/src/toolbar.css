.toolbar { grid-area: tools; display: grid; gap: 0.6rem; justify-items: center }

.advice {
  display: grid;
  place-items: center;
  margin: 0;
  font-size: 1.12rem;
  line-height: 1.25;
  text-align: center;
}

.good-news { color: #1d6639; font-weight: 600 }
.bad-news { color: #a3271e }

.tools { display: flex; flex-wrap: wrap; justify-content: center; gap: 0.4rem 1.1rem }
.tools > div { display: flex; flex-wrap: wrap; justify-content: center; gap: 0.3rem }

button { min-width: 2.6rem; min-height: 2.6rem; font-size: 1rem; touch-action: manipulation }
button:not(.primary) { background: var(--paper); box-shadow: 0 0 0 1px rgb(60 36 12 / 0.22) }
button:not(.primary, [aria-pressed="true"]):enabled:hover { background: #fff }
button[aria-pressed="true"] { color: #fff; background: #2f5553 }
.main { width: 11rem }

/* The advice keeps room for two lines, so that the mat doesn't change size under a drag. */
@media (max-width: 62rem), (max-height: 32rem), (orientation: landscape) and (64rem <= width <= 70rem) {
  .toolbar { gap: 0.3rem; align-content: start }
  .advice { height: 2.5em; font-size: 0.98rem }
  .tools { column-gap: 0.6rem }
  button { min-width: 2.35rem; font-size: 0.94rem }
  .main { width: 9.2rem; padding-inline: 0 }
}

/* A small phone on its side still has its tools in two rows. */
@media (orientation: landscape) and (max-height: 32rem) and (max-width: 42rem) {
  .tools { column-gap: 0.3rem }
  button:not(.icon) { padding-inline: 0.35rem }
  .main { width: 8.6rem }
}
