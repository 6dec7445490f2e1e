// Runs in the page, ahead of its own code. On each screen that has tokens, it reports how they're
// drawn, and the words beside them.

// A color as its red, green, blue and opacity, each from 0 to 255.
function channels(color) {
  const pen = new OffscreenCanvas(1, 1).getContext("2d");
  pen.fillStyle = color;
  pen.fillRect(0, 0, 1, 1);
  return [...pen.getImageData(0, 0, 1, 1).data];
}

const fill = element => channels(getComputedStyle(element).backgroundColor);

function backdrop(element) {
  const color = fill(element);
  return color[3] === 255 ? color : backdrop(element.parentElement);
}

// The token is round if the browser finds something else a little way in from its corner.
function describe(token) {
  token.scrollIntoView({ block: "center" });
  const box = token.getBoundingClientRect();
  const isAt = part =>
    document.elementFromPoint(box.x + part * box.width, box.y + part * box.height) === token;
  return {
    owner: ["poppy", "cornflower"].find(farmer => token.closest(`.${farmer}`)) ?? "nobody",
    beside: token.parentElement.textContent,
    shape: !isAt(0.5) ? "hidden" : isAt(0.1) ? "square" : "round",
    fill: fill(token),
    backdrop: backdrop(token.parentElement),
  };
}

const tokensIn = selector => [...document.querySelectorAll(`${selector} .token`)].map(describe);

async function readTokens() {
  await waitFor(".scores");

  // The browser rounds where a point is, so the tokens have to be large.
  document.documentElement.style.zoom = 4;
  const tokens = {};
  save("full_harvest", westCut);
  await waitFor(".option");
  tokens["scores"] = tokensIn(".scores");
  tokens["card 1"] = tokensIn(".half-1");
  tokens["a choice"] = tokensIn("body");

  save("sudden_stop", westCut, "farmhand");
  await waitFor(".option:disabled");
  tokens["the computer's choice"] = tokensIn("body");

  // Poppy, Cornflower and nobody each have a sale in this game's ledger.
  save("sudden_stop", stuckInStrip);
  await waitFor(".replay");
  tokens["an ending"] = tokensIn("body");
  document.querySelector(".toolbar .primary").click();
  await waitFor("dialog[open]");
  tokens["New game"] = tokensIn("dialog");
  return {
    is_forced: matchMedia("(forced-colors: active)").matches,
    is_dark: matchMedia("(prefers-color-scheme: dark)").matches,
    tokens,
  };
}

readTokens().then(report);
