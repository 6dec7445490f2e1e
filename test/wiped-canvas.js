// Runs in the page, ahead of its own code. It wipes the canvases of a finished game, and reports
// whether that changed the picture.
localStorage.setItem("anchor-in-the-wheat", JSON.stringify({
  field: 1,
  poppy: "person",
  cornflower: "person",
  moves: [
    { steer: "north_east" }, { steer: "north_east" }, { steer: "north" }, { keep: "right" },
    { steer: "south_east" }, { steer: "east" }, { steer: "north_east" }, { keep: "left" },
  ],
}));

const pens = new Set();
const getContext = HTMLCanvasElement.prototype.getContext;
HTMLCanvasElement.prototype.getContext = function (kind) {
  // Left to itself, Chromium changes how it draws once a canvas has been read a few times.
  const pen = getContext.call(this, kind, { willReadFrequently: true });
  pens.add(pen);
  return pen;
};

// This is what the HTML standard has a browser do to a canvas whose pixels have been lost.
function wipe(pen) {
  pen.reset();
  pen.canvas.dispatchEvent(new Event("contextlost", { cancelable: true }));
  pen.canvas.dispatchEvent(new Event("contextrestored"));
}

const frame = () => new Promise(requestAnimationFrame);

async function picture() {
  for (let i = 0; i < 5; i++) await frame();
  return document.querySelector("canvas").toDataURL();
}

async function changes() {
  while (pens.size === 0) await frame();
  const before = await picture();
  if (await picture() !== before) return ["nothing at all"];
  pens.forEach(wipe);
  return await picture() === before ? [] : ["every canvas was wiped"];
}

changes().then(found => fetch("report", { method: "POST", body: JSON.stringify(found) }));
