@import "stet/look";
@import "./windows.css";

@palette { color: #a63a32; gray: warm }

:root {
  --font-sans: "Iowan Old Style", "Palatino Linotype", Palatino, Georgia, "Liberation Serif", serif;
  --font-heading: var(--font-sans);
  --font-size: 17px;
  --radius: 10px;
  --ink: #3b2a20;
  --faded-ink: #6d5646;
  --paper: #fffaf0;
  color-scheme: light;
}

body {
  color: var(--ink);
  background:
    repeating-linear-gradient(0deg, rgb(120 85 40 / 0.045) 0 1px, transparent 1px 4px),
    repeating-linear-gradient(90deg, rgb(120 85 40 / 0.045) 0 1px, transparent 1px 4px),
    #f1e6d0;
}

.workshop {
  display: grid;
  grid-template:
    "title stage" auto
    "letter stage" auto
    "gauges stage" 1fr
    "extras tools" auto / 19rem minmax(0, 1fr);
  gap: 0.75rem 1.75rem;
  box-sizing: border-box;
  max-width: 110rem;
  height: 100dvh;
  min-height: 38rem;
  margin: auto;
  padding: 1.25rem 1.5rem 1rem;
}

/* windows.css hides the title, where there's no room for it, by making its position absolute. Only
   then does `clip` apply, and a screen reader still finds it. */
.workshop > header { grid-area: title; position: var(--title-position, static); clip: rect(0 0 0 0) }

.letters { grid-area: letter }

h1 {
  margin: 0;
  font-size: 3.1rem;
  line-height: 1;
  color: #8f2f28;

  small {
    display: block;
    font-size: 0.48em;
    font-style: italic;
    font-weight: 400;
    letter-spacing: 0;
    color: var(--ink);
  }
}

.stage {
  grid-area: stage;
  container-type: size;
  display: grid;
  place-items: center;
}

/* These are the buttons under the mat, and the way back from a second try. */
.tool { min-height: 2.6rem; font-size: 1rem }
.tool:where(:not(.primary)) { background: var(--paper); box-shadow: 0 0 0 1px rgb(60 36 12 / 0.22) }

/* These are the family's notes. */
blockquote {
  margin: 0.5rem 0 0.3rem;
  padding: 0;
  border: 0;
  font-size: 1.12rem;
  font-style: italic;
  line-height: 1.4;
  color: #2d3a63;
}

.writer { margin: 0; text-align: right; color: var(--faded-ink) }

dialog { color: var(--ink); background: var(--paper) }
dialog h2 { margin: 0; font-size: 1.9rem; color: #8f2f28 }
dialog button { min-height: 2.6rem; font-size: 1rem }
dialog.roomy { width: min(58rem, 94vw); max-width: none }
dialog header { display: flex; align-items: center; justify-content: space-between; gap: 1rem }

.steps { display: grid; align-content: start; gap: 0.8rem; margin: 0; font-size: 1.05rem }
dl.shortcuts { gap: 0.2rem 1rem; font-size: 0.92rem }
