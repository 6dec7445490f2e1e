@import "stet/look";

@palette { color: #8a5a1c; gray: warm; buttons: ink }

:root {
  --font-heading: "Iowan Old Style", "Palatino Linotype", Palatino, Georgia, "Liberation Serif", serif;
  --paper: light-dark(#f7efdc, #1f1a14);
  --sheet: light-dark(#fffaee, #2c251c);
  --rule: light-dark(#dfd0ae, #4a3f30);
}

/* --paint is a farmer's color in the picture, and --farmer is one that reads well on the page. */
.poppy { --paint: #c43428; --farmer: light-dark(#b32c21, #ff9486) }
.cornflower { --paint: #2c58b2; --farmer: light-dark(#2c58b2, #9dbcff) }

/* A token has the shape of its farmer's sheaves. */
.token {
  display: inline-block;
  width: 0.75em;
  height: 0.75em;
  margin-inline-end: 0.35em;
  border-radius: 50%;
  background: var(--farmer);
}

.cornflower .token { border-radius: 22% }

/* High contrast leaves only the shape, so a token that's no farmer's mustn't show as a round one. */
@media (forced-colors: active) {
  :is(.poppy, .cornflower) .token { forced-color-adjust: none; background: CanvasText }
  .cornflower .token { border-radius: 0 }
}

body { min-height: 100dvh }
body, dialog { background: var(--paper) }
dialog h2 { font: 700 1.5rem / 1.2 var(--font-heading) }

/* The picture is as large as the window's height allows, with the panel beside it. */
.game {
  --margin: 16px;
  display: grid;
  grid-template:
    "stage masthead" auto
    "stage scores" auto
    "stage panel" minmax(0, 1fr)
    / minmax(15rem, calc((100dvh - 2 * var(--margin)) * 800 / 850)) minmax(21rem, 27rem);
  justify-content: center;
  gap: 12px 28px;
  height: 100dvh;
  padding: var(--margin);
  outline: none;
}

.masthead { grid-area: masthead }
.masthead h1 { margin: 0; font-size: 2.1rem; line-height: 1.1 }
.masthead p { margin: 2px 0 0; color: var(--muted-foreground) }

/* In a low window the panel scrolls, and the picture stays in view. */
@media (max-height: 680px) {
  .game { height: auto; min-height: 100dvh }
}

@media (max-width: 640px), (max-aspect-ratio: 9 / 8) {
  .game {
    --margin: 10px;
    grid-template: "masthead" "scores" "stage" "panel" / minmax(0, 40rem);
    gap: 10px;
    height: auto;
  }

  .masthead h1 { font-size: 1.5rem }
}

/* A phone has room for the field and both halves' cards only if all around the field is tight. */
@media (max-width: 480px) {
  .game { gap: 6px; padding-top: 6px }
  .masthead h1 { font-size: 1.25rem }
  .masthead p { margin: 0; font-size: 0.8rem; line-height: 1.25 }
}
