.mat {
  /* These proportions are those of the layouts in layout.stet. */
  --wide: calc(1380 / 1000);
  --tall: calc(860 / 1180);
  --shape: var(--wide);
  --rule: rgb(255 255 255 / 0.07) 0 1px, transparent 1px 100%;
  position: relative;
  width: min(100cqw, 100cqh * var(--shape));
  aspect-ratio: var(--shape);
  border-radius: 16px;
  background:
    linear-gradient(0deg, var(--rule)) center / 32px 32px,
    linear-gradient(90deg, var(--rule)) center / 32px 32px,
    radial-gradient(circle at 50% 40%, #3a6560, #213f3f 85%);
  box-shadow: 0 1px 2px rgb(40 24 8 / 0.5), 0 8px 24px rgb(40 24 8 / 0.25);
}

canvas {
  position: absolute;
  inset: 0;
  width: 100%;
  height: 100%;
  border-radius: inherit;
}

#work { touch-action: none; user-select: none; cursor: grab }
#work:active { cursor: grabbing }
#work.trimming { cursor: crosshair }

.mat .banner {
  position: absolute;
  top: 0;
  left: 50%;
  translate: -50% -50%;
  padding: 0.15rem 0.9rem;
  border-radius: 1rem;
  font-size: min(0.92rem, 3.4vw);
  white-space: nowrap;
  background: var(--paper);
  box-shadow: 0 2px 8px rgb(20 12 4 / 0.4);
  pointer-events: none;
}

/* Beside the mat it's below the tools, and has a line of its own so that it covers no words. */
:global(.letters) > .banner {
  margin: 0 0 0.3rem;
  padding: 0.15rem 0.3rem;
  border-radius: 1rem;
  font-size: 0.82rem;
  line-height: 1.2;
  text-align: center;
  color: #fff;
  background: #2f5553;
}

@media (prefers-reduced-motion: no-preference) {
  canvas { animation: arrive 0.9s ease-out }
}

@keyframes arrive { from { opacity: 0 } }
