.stage {
  grid-area: stage;
  align-self: start;
  position: sticky;
  top: var(--margin);
  outline: none;
}

canvas {
  display: block;
  width: 100%;
  aspect-ratio: 800 / 850;
  border-radius: 14px;
  box-shadow: 0 6px 24px rgb(60 40 10 / 0.25);
}

.pointing { cursor: pointer }

/* The button is larger than the ring that shows, which makes it easy to hit on a phone. */
.post {
  position: absolute;
  display: grid;
  place-items: center;
  width: 11%;
  min-height: 0;
  aspect-ratio: 1;
  padding: 0;
  translate: -50% -50%;
  border-radius: 50%;
  background: none;
  outline: none;
  cursor: pointer;
}

.post span {
  display: grid;
  place-items: center;
  width: max(45%, 23px);
  aspect-ratio: 1;
  border: 2px solid #342316;
  border-radius: 50%;
  color: #342316;
  background: white;
  box-shadow: 0 0 0 5px color-mix(in srgb, var(--paint) 40%, transparent);
  transition: scale 120ms;
}

/* The buttons appear as the anchor arrives. */
@media (prefers-reduced-motion: no-preference) {
  .post span { animation: sprout 320ms ease-out }
}

@keyframes sprout { from { scale: 0.2; opacity: 0 } }

.post span.cuts { color: #fffaee; background: #342316; border-color: #fffaee }

/* A lift's post is a diamond, so that it looks like neither a step's nor a sheaf. */
.post span.lifts {
  width: max(42%, 20px);
  rotate: 45deg;
  border-color: var(--paint);
  border-radius: 18%;
  color: var(--paint);
}

.post span.lifts :global(svg) { rotate: -45deg }

.post.hinted span { scale: 1.25; box-shadow: 0 0 0 5px #2f6f6a, 0 0 0 9px rgb(255 250 238 / 0.7) }
.post :global(svg) { width: 68%; height: 68%; stroke-width: 2.6 }
.post:hover span, .post:focus-visible span { scale: 1.25 }
.post:focus-visible span { outline: 3px solid #342316; outline-offset: 2px }

@media (max-width: 640px), (max-aspect-ratio: 9 / 8) {
  .stage { position: relative; top: 0 }
}
