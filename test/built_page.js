// What the scripts share. This runs in the page, ahead of a script's own JavaScript.
const storageKey = "anchor-in-the-wheat";

const steps = (...headings) => headings.map(steer => ({ steer }));

// These are on field 1, and have the same names in site/src/rules/samples.tests.
const westCut = steps("north_east", "north", "south_west");
const cornerCut = steps("north_east", "north_east", "north");
const stuckInStrip = [
  ...cornerCut, { keep: "right" }, ...steps("south_east", "east", "north_east"), { keep: "left" },
];

// Saves a game on field 1 as another tab would. If the page hasn't started, it opens on this game.
function save(kind, moves, cornflower = "person") {
  const newValue = JSON.stringify({ field: 1, kind, poppy: "person", cornflower, moves });
  localStorage.setItem(storageKey, newValue);
  const change = { key: storageKey, newValue, storageArea: localStorage };
  dispatchEvent(new StorageEvent("storage", change));
}

const frame = () => new Promise(requestAnimationFrame);

// Waits for an element to be drawn, and returns it.
async function waitFor(selector) {
  while (!document.querySelector(selector)) await frame();
  return document.querySelector(selector);
}

// Returns true if the page took the key as a shortcut.
function keyDown(key, more = {}) {
  const event = new KeyboardEvent("keydown", { key, ...more, bubbles: true, cancelable: true });
  return !document.querySelector("main").dispatchEvent(event);
}

const report = found => fetch("report", { method: "POST", body: JSON.stringify(found) });
