// Runs in the page, ahead of its own code. On each screen that has tokens, it reports how they're
// drawn, and the words beside them.
const key = "anchor-in-the-wheat";
const steps = (...headings) => headings.map(steer => ({ steer }));
const cut = steps("north_east", "north", "south_west");

// Poppy, Cornflower and nobody each have a sale in this game's ledger.
const ended = [
  ...steps("north_east", "north_east", "north"), { keep: "right" },
  ...steps("south_east", "east", "north_east"), { keep: "left" },
];

const frame = () => new Promise(requestAnimationFrame);

// A color as its red, green, blue and opacity, each from 0 to 255.
function channels(color) {
  const pen = new OffscreenCanvas(1, 1).getContext("2d");
  pen.fillStyle = color;
  pen.fillRect(0, 0, 1, 1);
  return [...pen.getImageData(0, 0, 1, 1).data];
}

const fill = element => channels(getComputedStyle(element).backgroundColor);

function backdrop(element) {
  const color = fill(element);
  return color[3] === 255 ? color : backdrop(element.parentElement);
}

// The token is round if the browser finds something else a little way in from its corner.
function describe(token) {
  token.scrollIntoView({ block: "center" });
  const box = token.getBoundingClientRect();
  const isAt = part =>
    document.elementFromPoint(box.x + part * box.width, box.y + part * box.height) === token;
  return {
    owner: ["poppy", "cornflower"].find(farmer => token.closest(`.${farmer}`)) ?? "nobody",
    beside: token.parentElement.textContent,
    shape: !isAt(0.5) ? "hidden" : isAt(0.1) ? "square" : "round",
    fill: fill(token),
    backdrop: backdrop(token.parentElement),
  };
}

const tokensIn = selector => [...document.querySelectorAll(`${selector} .token`)].map(describe);

// Saves a game as another tab would, and waits for it to be drawn.
async function show(game, selector) {
  const newValue = JSON.stringify({ field: 1, poppy: "person", cornflower: "person", ...game });
  localStorage.setItem(key, newValue);
  dispatchEvent(new StorageEvent("storage", { key, newValue, storageArea: localStorage }));
  while (!document.querySelector(selector)) await frame();
}

async function report() {
  while (!document.querySelector(".scores")) await frame();

  // The browser rounds where a point is, so the tokens have to be large.
  document.documentElement.style.zoom = 4;
  const tokens = {};
  await show({ kind: "full_harvest", moves: cut }, ".option");
  tokens["scores"] = tokensIn(".scores");
  tokens["card 1"] = tokensIn(".half-1");
  tokens["a choice"] = tokensIn("body");
  await show({ cornflower: "farmhand", moves: cut }, ".option:disabled");
  tokens["the computer's choice"] = tokensIn("body");
  await show({ moves: ended }, ".replay");
  tokens["an ending"] = tokensIn("body");
  document.querySelector(".toolbar .primary").click();
  while (!document.querySelector("dialog[open]")) await frame();
  tokens["New game"] = tokensIn("dialog");
  return {
    is_forced: matchMedia("(forced-colors: active)").matches,
    is_dark: matchMedia("(prefers-color-scheme: dark)").matches,
    tokens,
  };
}

report().then(found => fetch("report", { method: "POST", body: JSON.stringify(found) }));
