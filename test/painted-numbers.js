// Runs in the page, ahead of its own code. It plays a game on field 1, and reports all the text
// that the canvas is given at four moments of it, and then for a hint in another game.
save("sudden_stop", cornerCut);

// This is the color of the last shape that was filled, which a hint's number is written on.
let ground;
const fill = CanvasRenderingContext2D.prototype.fill;
CanvasRenderingContext2D.prototype.fill = function () {
  ground = this.fillStyle;
  fill.call(this);
};

let painted = [];
const fillText = CanvasRenderingContext2D.prototype.fillText;
CanvasRenderingContext2D.prototype.fillText = function (text, x, y) {
  const at = this.getTransform().transformPoint({ x, y });
  const scale = 800 / this.canvas.width;
  painted.push({ text, x: at.x * scale, y: at.y * scale, color: this.fillStyle, ground });
  fillText.call(this, text, x, y);
};

// Each frame begins by scaling the pen, so what was painted before that is one whole frame.
let frameEnded = () => {};
const setTransform = CanvasRenderingContext2D.prototype.setTransform;
CanvasRenderingContext2D.prototype.setTransform = function (...matrix) {
  if (this.canvas.isConnected) {
    frameEnded(painted);
    painted = [];
  }
  setTransform.apply(this, matrix);
};

const paintedFrame = () => new Promise(resolve => { frameEnded = resolve; });

// This skips the frame that was begun before the page changed.
async function frameWhere(isWanted) {
  await paintedFrame();
  for (;;) {
    const texts = await paintedFrame();
    if (isWanted(texts)) return texts;
  }
}

const button = label => waitFor(`button[aria-label="${label}"]`);

// The page ignores a press that comes right after another, so this presses until the button goes.
async function press(label) {
  const found = await button(label);
  while (found.isConnected) {
    found.click();
    await paintedFrame();
  }
}

const hasTakings = texts => texts.some(it => it.text.startsWith("+"));

async function play() {
  const keep = await button("Keep half 2");
  const choice = await frameWhere(() => true);
  keep.dispatchEvent(new PointerEvent("pointerenter"));
  const preview = await frameWhere(() => true);
  await press("Keep half 2");
  const sale = await frameWhere(hasTakings);
  for (const label of ["Steer south-east", "Steer east", "Cut north-east", "Keep half 1"]) {
    await press(label);
  }
  const end = await frameWhere(texts => !hasTakings(texts));

  // This undoes the whole game, steers east twice, and asks for a hint.
  for (const key of "uuuuuuuuddh") {
    keyDown(key);
    await paintedFrame();
  }
  return { choice, preview, sale, end, hint: await frameWhere(texts => texts.length > 0) };
}

play().then(report);
