// Runs in the page, ahead of its own code. It reports how each farmer's token is drawn, and the
// words beside it.
const moves = [{ steer: "north_east" }, { steer: "north" }, { steer: "south_west" }];
const record = { field: 1, kind: "full_harvest", poppy: "person", cornflower: "person", moves };
localStorage.setItem("anchor-in-the-wheat", JSON.stringify(record));

const frame = () => new Promise(requestAnimationFrame);

// A color as its red, green, blue and opacity, each from 0 to 255.
function channels(color) {
  const pen = new OffscreenCanvas(1, 1).getContext("2d");
  pen.fillStyle = color;
  pen.fillRect(0, 0, 1, 1);
  return [...pen.getImageData(0, 0, 1, 1).data];
}

const fill = element => channels(getComputedStyle(element).backgroundColor);

function backdrop(element) {
  const color = fill(element);
  return color[3] === 255 ? color : backdrop(element.parentElement);
}

// The token is round if the browser finds something else a little way in from its corner.
function describe(token) {
  token.scrollIntoView({ block: "center" });
  const box = token.getBoundingClientRect();
  const isAt = part =>
    document.elementFromPoint(box.x + part * box.width, box.y + part * box.height) === token;
  return {
    beside: token.parentElement.textContent,
    shape: !isAt(0.5) ? "hidden" : isAt(0.1) ? "square" : "round",
    fill: fill(token),
    backdrop: backdrop(token.parentElement),
  };
}

const tokensIn = selector => [...document.querySelectorAll(`${selector} .token`)].map(describe);

async function report() {
  while (!document.querySelector(".option")) await frame();

  // The browser rounds where a point is, so the tokens have to be large.
  document.documentElement.style.zoom = 4;
  return {
    is_forced: matchMedia("(forced-colors: active)").matches,
    is_dark: matchMedia("(prefers-color-scheme: dark)").matches,
    tokens: { scores: tokensIn(".scores"), "card 1": tokensIn(".half-1") },
  };
}

report().then(found => fetch("report", { method: "POST", body: JSON.stringify(found) }));
