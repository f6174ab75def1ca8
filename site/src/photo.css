.photo {
  position: relative;
  margin: 0;
  padding: 0.6rem;
  background: #fff;
  box-shadow: 0 1px 2px rgb(60 36 12 / 0.35), 0 6px 16px rgb(60 36 12 / 0.2);
}

.backdrop-0 { --wall: #a9c6c9; rotate: -2deg }
.backdrop-1 { --wall: #d9aeb0; rotate: 1.5deg }
.backdrop-2 { --wall: #b3c39b; rotate: -1deg }
.backdrop-3 { --wall: #aeb2d3; rotate: 2deg }

canvas {
  display: block;
  width: 100%;
  aspect-ratio: 1;
  background:
    radial-gradient(transparent 45%, rgb(50 30 20 / 0.28)),
    linear-gradient(transparent 76%, #efe4d2 76%),
    repeating-linear-gradient(90deg, transparent 0 5%, rgb(255 255 255 / 0.22) 5% 10%),
    var(--wall);
}

.thimble {
  position: absolute;
  top: 0.9rem;
  right: 0.9rem;
  width: 16%;
  height: auto;
  rotate: 12deg;
  filter: drop-shadow(0 1px 2px rgb(60 36 12 / 0.5));
}

figcaption {
  display: flex;
  flex-wrap: wrap;
  align-items: center;
  justify-content: space-between;
  padding-top: 0.5rem;
  font-size: 0.92rem;
  font-style: italic;
  color: var(--ink);
}

.hearts { display: flex; color: #b9a896 }
.hearts span { display: flex }
.earned :global(svg) { color: #c5302c; fill: currentColor }
