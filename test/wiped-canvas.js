// Runs in the page, ahead of its own code. At each move of a game, it wipes each canvas and then
// all of them, and reports the times when that changed the picture.
save("sudden_stop", stuckInStrip);

const pens = new Set();
const getContext = HTMLCanvasElement.prototype.getContext;
HTMLCanvasElement.prototype.getContext = function (kind) {
  // Left to itself, Chromium changes how it draws once a canvas has been read a few times.
  const pen = getContext.call(this, kind, { willReadFrequently: true });
  pens.add(pen);
  return pen;
};

// This is what the HTML standard has a browser do to a canvas whose pixels have been lost.
function wipe(pen) {
  pen.reset();
  pen.canvas.dispatchEvent(new Event("contextlost", { cancelable: true }));
  pen.canvas.dispatchEvent(new Event("contextrestored"));
}

async function picture() {
  for (let i = 0; i < 5; i++) await frame();
  return document.querySelector("canvas").toDataURL();
}

function rewindTo(move) {
  const slider = document.querySelector("input[type=range]");
  slider.value = move;
  slider.dispatchEvent(new Event("input", { bubbles: true }));
}

async function changes() {
  while (pens.size === 0) await frame();
  const found = [];
  for (let move = 0; move <= stuckInStrip.length; move++) {
    const earlier = await picture();
    rewindTo(move);
    const before = await picture();
    if (before === earlier) found.push(`winding to move ${move}, which showed nothing new`);

    const each = [...pens].map((pen, i) => [`canvas ${i}`, [pen]]);
    for (const [name, wiped] of [["no canvas", []], ...each, ["every canvas", [...pens]]]) {
      wiped.forEach(wipe);
      if (await picture() !== before) found.push(`${name} was wiped at move ${move}`);
    }
  }
  return found;
}

changes().then(report);
