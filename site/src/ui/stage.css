.stage {
  grid-area: stage;
  align-self: start;
  position: relative;
  outline: none;
}

canvas {
  display: block;
  width: 100%;
  aspect-ratio: 800 / 850;
  border-radius: 14px;
  box-shadow: 0 6px 24px rgb(60 40 10 / 0.25);
}
