.toolbar { grid-area: tools; display: grid; gap: 0.6rem; justify-items: center }

.advice {
  display: grid;
  place-items: center;
  margin: 0;
  font-size: 1.12rem;
  line-height: 1.25;
  text-align: center;
}

.good-news { color: #1d6639; font-weight: 600 }
.bad-news { color: #a3271e }

.tools { display: flex; flex-wrap: wrap; justify-content: center; gap: 0.4rem 1.1rem }
.tools > div { display: flex; flex-wrap: wrap; justify-content: center; gap: 0.3rem }

button { min-width: 2.6rem; touch-action: manipulation }
button:not(.primary, [aria-pressed="true"]):enabled:hover { background: #fff }
button[aria-pressed="true"] { color: #fff; background: #2f5553 }
.main { width: 11rem }
