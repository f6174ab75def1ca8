@import "stet/look";

@palette { color: #a63a32; gray: warm }

:root {
  --font-sans: "Iowan Old Style", "Palatino Linotype", Palatino, Georgia, "Liberation Serif", serif;
  --font-heading: var(--font-sans);
  --font-size: 17px;
  --radius: 10px;
  --ink: #3b2a20;
  --faded-ink: #6d5646;
  --paper: #fffaf0;
  color-scheme: light;
}

body {
  color: var(--ink);
  background:
    repeating-linear-gradient(0deg, rgb(120 85 40 / 0.045) 0 1px, transparent 1px 4px),
    repeating-linear-gradient(90deg, rgb(120 85 40 / 0.045) 0 1px, transparent 1px 4px),
    #f1e6d0;
}

.workshop {
  display: grid;
  grid-template:
    "title stage" auto
    "letter stage" auto
    "gauges stage" 1fr
    "extras tools" auto / 19rem minmax(0, 1fr);
  gap: 0.75rem 1.75rem;
  box-sizing: border-box;
  max-width: 110rem;
  height: 100dvh;
  min-height: 38rem;
  margin: auto;
  padding: 1.25rem 1.5rem 1rem;
}

.workshop > header { grid-area: title }
.letters { grid-area: letter }

h1 {
  margin: 0;
  font-size: 3.1rem;
  line-height: 1;
  color: #8f2f28;

  small {
    display: block;
    font-size: 0.48em;
    font-style: italic;
    font-weight: 400;
    letter-spacing: 0;
    color: var(--ink);
  }
}

.stage {
  grid-area: stage;
  container-type: size;
  display: grid;
  place-items: center;
}

/* These are the family's notes. */
blockquote {
  margin: 0.5rem 0 0.3rem;
  padding: 0;
  border: 0;
  font-size: 1.12rem;
  font-style: italic;
  line-height: 1.4;
  color: #2d3a63;
}

.writer { margin: 0; text-align: right; color: var(--faded-ink) }

dialog { color: var(--ink); background: var(--paper) }
dialog h2 { margin: 0; font-size: 1.9rem; color: #8f2f28 }
dialog button { min-height: 2.6rem; font-size: 1rem }
dialog.roomy { width: min(58rem, 94vw); max-width: none }
dialog header { display: flex; align-items: center; justify-content: space-between; gap: 1rem }

.steps { display: grid; align-content: start; gap: 0.8rem; margin: 0; font-size: 1.05rem }
dl.shortcuts { gap: 0.2rem 1rem; font-size: 0.92rem }

/* An upright screen has everything in one column. */
@media (orientation: portrait) {
  .workshop {
    grid-template: "title" "letter" "gauges" "stage" minmax(21rem, 1fr) "tools" / minmax(0, 1fr);
    gap: 0.45rem;
    padding: 0.5rem 0.6rem;
  }

  h1 { font-size: 1.6rem; line-height: 0.95 }
  h1 small { font-size: 0.55em }
}

/* In a low window the notice or a second try takes the title's room, and the two together take the
   tag's, so that they don't push the tools out of view. */
@media (orientation: landscape) and (max-height: 48rem) {
  :is(.has-notice, .has-try) > header { position: absolute; clip-path: inset(50%) }
  .has-notice.has-try .tag { display: none }
}

@media (orientation: landscape) and (min-width: 64rem) and (max-height: 54rem) {
  .has-notice.has-try > header { position: absolute; clip-path: inset(50%) }
}

/* A laptop's low window is never scrolled, since the wheel turns a scrap. If a large font leaves the
   letters too little room, they scroll by themselves. */
@media (orientation: landscape) and (min-width: 64rem) and (32rem < height <= 43rem) {
  .workshop {
    grid-template-rows: auto minmax(0, auto) 1fr auto;
    row-gap: 0.45rem;
    min-height: 0;
    padding-block: 1rem 0.6rem;
  }

  .letters { overflow-y: auto; margin: -0.2rem; padding: 0.2rem }
  h1 { font-size: 2.2rem }
}

/* This is for a phone on its side, which needs all of its height for the mat. */
@media (orientation: landscape) and (max-height: 32rem) {
  .workshop {
    /* The tools give up some of their width, if the tall mat needs it to reach its full height. */
    --side: clamp(18rem, 100vw - 1.5rem - (100dvh - 1.6rem) * 860 / 1180, 21rem);
    grid-template:
      "gauges stage" auto
      "tools stage" 1fr
      "letter stage" auto
      "extras stage" auto / var(--side) minmax(0, 1fr);
    gap: 0.45rem 0.5rem;
    height: auto;
    min-height: 100dvh;
    padding: 0.8rem 0.5rem;
  }

  .workshop > header { position: absolute; clip-path: inset(50%) }
  .stage { position: sticky; top: 0.8rem; height: calc(100dvh - 1.6rem) }
}
