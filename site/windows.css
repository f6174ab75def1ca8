/* All that depends on the window's size is here. The other sheets are for a roomy window, which is
   sideways, wide and high. These are the other kinds, where a rem is usually 16 pixels.

   upright          It's at least as high as it's wide, and has everything in one column.
   sideways phone   It's at most 32rem high, as any phone on its side is.
   low laptop       It's 64rem or more wide, as a laptop's is, and from 32 to 43rem high. That's too
                    low for the large title, the hanging tag and the counts in one column.

   The limits after those each make room for one thing, and say what. layout.tests tries windows that
   are just past them. */

/* These rules are inside `body` so that they outweigh those that they adjust. */
body {
  /* None of the three kinds has room to hang the tag, so it's a plain card. */
  @media (orientation: portrait), (height <= 32rem), (width >= 64rem) and (32rem < height <= 43rem) {
    .tag {
      margin: 0;
      padding: 0.4rem 0.7rem;
      border-radius: 0.3rem;
      rotate: none;

      &::before { display: none }
      h2 { font-size: 0.72rem; text-align: left }
      blockquote { margin: 0.15rem 0 0; font-size: 0.9rem; line-height: 1.2 }
      .writer { position: absolute; top: 0.25rem; right: 0.7rem; font-size: 0.8rem }
    }

    .way-back { min-height: 2.35rem; font-size: 0.94rem }
    .way-back + .tag { margin-top: 0.45rem }
  }

  /* A low laptop is never scrolled, since the wheel turns a scrap. If a large font leaves the letters
     too little room, they scroll by themselves. */
  @media (width >= 64rem) and (32rem < height <= 43rem) {
    .workshop {
      grid-template-rows: auto minmax(0, auto) 1fr auto;
      row-gap: 0.45rem;
      min-height: 0;
      padding-block: 1rem 0.6rem;
    }

    .letters { overflow-y: auto; margin: -0.2rem; padding: 0.2rem }
    h1 { font-size: 2.2rem }
    .tag { box-shadow: 0 1px 2px rgb(60 36 12 / 0.3) }
    .gauges { gap: 0.5rem; padding-top: 0.2rem }
    .spool { height: 1.4rem }
    .aims { margin-top: -0.2rem }
  }

  /* An upright window and a sideways phone have the two counts side by side, in small type. */
  @media (orientation: portrait), (height <= 32rem) {
    .gauges {
      grid-template-columns: 1fr 1.25fr;
      gap: 0 0.7rem;
      padding: 0;
      font-size: 0.88rem;

      p { margin: 0 }
      b { font-size: 1.15rem }
      .target { margin-bottom: 0.15rem; padding-block: 0; line-height: 1.25 }
    }

    .spool { height: 0.9rem; border-inline-width: 0.3rem }
    .aims { justify-content: end; margin: 0; font-size: 0.72rem }
    .extras button { padding-inline: 0.4rem; font-size: 0.85rem }
    .notice p { font-size: 0.88rem }
  }

  /* An upright window has the tall mat. */
  @media (orientation: portrait) {
    .workshop {
      grid-template: "title" "letter" "gauges" "stage" minmax(21rem, 1fr) "tools" / minmax(0, 1fr);
      gap: 0.45rem;
      padding: 0.5rem 0.6rem;
    }

    h1 { font-size: 1.6rem; line-height: 0.95 }
    h1 small { font-size: 0.55em }
    .extras { grid-area: title; justify-self: end }
    .mat { --shape: var(--tall) }

    /* It reaches up no further than the gap under the counts. */
    .mat .banner { translate: -50% -0.3rem; padding-block: 0.1rem; line-height: 1.2 }

    .close-up .sides { grid-template-columns: minmax(0, 55dvh); justify-content: center }
  }

  /* A sideways phone needs all of its height for the mat. */
  @media (orientation: landscape) and (height <= 32rem) {
    .workshop {
      --title-position: absolute;
      /* The tools give up some of their width, if the tall mat needs it to reach its full height. */
      --side: clamp(18rem, 100vw - 1.5rem - (100dvh - 1.6rem) * 860 / 1180, 21rem);
      grid-template:
        "gauges stage" auto
        "tools stage" 1fr
        "letter stage" auto
        "extras stage" auto / var(--side) minmax(0, 1fr);
      gap: 0.45rem 0.5rem;
      height: auto;
      min-height: 100dvh;
      padding: 0.8rem 0.5rem;
    }

    .stage { position: sticky; top: 0.8rem; height: calc(100dvh - 1.6rem) }
    .mat .banner { font-size: min(0.92rem, 3.7cqw); line-height: 1.2 }

    /* It has the tall mat wherever that makes him larger. */
    @container (aspect-ratio < 1380 / 1180) {
      .mat { --shape: var(--tall) }
    }

    /* A close-up's words may have to scroll, and its photo stays put. */
    .close-up {
      .sides { grid-template-columns: min(50%, 100dvh - 4.6rem) minmax(0, 1fr); column-gap: 1rem }
      .words { max-height: calc(100dvh - 2.8rem); overflow-y: auto }
    }

    /* A thank-you card has its photo beside its words, so that both are in view. */
    .homecoming {
      max-height: calc(100dvh - 0.8rem);
      padding: 0.4rem;

      h2 { font-size: 1.25rem }
      .card-sides { grid-template-columns: min(40%, 100dvh - 4.6rem) minmax(0, 1fr); column-gap: 1rem }
      blockquote, p { font-size: 0.9rem; line-height: 1.2 }
      #verdict { margin: 0.4rem 0 }
      #comparison { margin: 0.4rem 0 0 }
    }
  }

  /* A phone is at most 32rem across its short side. Either way up, a close-up fills it. */
  @media (width <= 32rem), (height <= 32rem) {
    .close-up {
      max-height: calc(100dvh - 0.8rem);
      padding: 0.4rem;

      h2 { font-size: 1.25rem }
      h3 { margin-top: 0.4rem; font-size: 0.72rem }
      blockquote { margin: 0.1rem 0 0; font-size: 0.9rem; line-height: 1.2 }
      .writer { font-size: 0.8rem }
      .again { margin-top: 0.2rem }
    }
  }

  /* On an upright phone, the tag gives up its room to the mat once the work has begun. A second try
     has just shown it, beside the photo. */
  @media (width <= 32rem) {
    .tag.read { display: none }
  }

  /* Up to 48rem high, anything more beside the mat would push the tools out of view. So a second
     try's target keeps to one line, and in a sideways window the try or a message takes the title's
     room. The two together take the tag's as well. */
  @media (height <= 48rem) {
    .target { font-size: 0.88rem }

    @media (orientation: landscape) {
      .has-notice, .has-try { --title-position: absolute }
      .has-notice.has-try .tag { display: none }
    }
  }

  /* A laptop has to be over 54rem high to hold a message, a try, the tag and the title together. */
  @media (width >= 64rem) and (height <= 54rem) {
    .has-notice.has-try { --title-position: absolute }
  }

  /* The tools are smaller on a sideways phone, and up to 62rem wide, which takes in most tablets. So
     they are on a laptop up to 70rem wide, since a row of the larger ones needs nearly that. The
     advice keeps room for two lines, so that the mat doesn't change size under a drag. */
  @media (width <= 62rem), (height <= 32rem), (orientation: landscape) and (64rem <= width <= 70rem) {
    .toolbar { gap: 0.3rem; align-content: start }
    .advice { height: 2.5em; font-size: 0.98rem }
    .tools { column-gap: 0.6rem }
    .tools button { min-width: 2.35rem; font-size: 0.94rem }
    .tools .main { width: 9.2rem; padding-inline: 0 }
  }

  /* Up to 42rem wide, a sideways phone may give some of the tools' width to the mat. They're narrower
     still, to keep to two rows. */
  @media (orientation: landscape) and (height <= 32rem) and (width <= 42rem) {
    .tools { column-gap: 0.3rem }
    .tools button:not(.icon) { padding-inline: 0.35rem }
    .tools .main { width: 8.6rem }
  }

  /* A new visit's tag swings in, unless the window is as narrow as a tablet or as low as a laptop. */
  @media (prefers-reduced-motion: no-preference) and (width >= 62rem) and (height > 43rem) {
    .tag { animation: swing 1.4s ease-out }
  }
}

@keyframes swing {
  0% { rotate: 7deg }
  35% { rotate: -5deg }
  70% { rotate: 0deg }
}
