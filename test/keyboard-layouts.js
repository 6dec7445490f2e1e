// Runs in the page, ahead of its own code. It presses keys as other layouts do, and reports the
// ones that did the wrong thing.
const slot = "anchor-in-the-wheat";
const steps = (...headings) => headings.map(steer => ({ steer }));
const frame = () => new Promise(requestAnimationFrame);

// Saves a game as another tab would.
async function show(moves) {
  const record = { field: 1, kind: "full_harvest", poppy: "person", cornflower: "person", moves };
  const newValue = JSON.stringify(record);
  localStorage.setItem(slot, newValue);
  dispatchEvent(new StorageEvent("storage", { key: slot, newValue, storageArea: localStorage }));
  await frame();
}

// `key` is what the key types, and `code` is its place.
async function press(key, code) {
  const event = new KeyboardEvent("keydown", { key, code, bubbles: true, cancelable: true });
  document.querySelector("main").dispatchEvent(event);
  await frame();
}

function game() {
  const { kind, moves } = JSON.parse(localStorage.getItem(slot));
  return [kind, ...moves.flatMap(Object.values)].join(" ");
}

const faults = [];

async function expectGame(key, code, expected) {
  await press(key, code);
  if (game() !== expected) faults.push(`${key} at ${code} left "${game()}", and not "${expected}"`);
}

async function tryKeys() {
  while (!document.querySelector("main")) await frame();

  // These are Russian, and then French.
  await show([]);
  await expectGame("у", "KeyE", "full_harvest north_east");
  await expectGame("г", "KeyU", "full_harvest");
  await expectGame("л", "KeyK", "sudden_stop");
  await show(steps("east", "east"));
  await expectGame("z", "KeyW", "full_harvest east east south_west");
}

tryKeys().then(() => fetch("report", { method: "POST", body: JSON.stringify(faults) }));
