// Runs in the page, ahead of its own code. It presses keys as other layouts do, and reports the
// ones that did the wrong thing.

// The page draws before the next task. Waiting for a frame at each of the thousands of presses
// would be much slower.
const drawn = () => new Promise(done => setTimeout(done));

async function show(moves) {
  save("full_harvest", moves);
  await drawn();
}

// `key` is what the key types, and `code` is its place. This is true if it was a shortcut.
async function press(key, code, held = {}) {
  const was_taken = keyDown(key, { code, ...held });
  await drawn();
  return was_taken;
}

function game() {
  const { kind, moves } = JSON.parse(localStorage.getItem(storageKey));
  return [kind, ...moves.flatMap(Object.values)].join(" ");
}

const faults = [];

async function expectGame(key, code, expected) {
  await press(key, code);
  if (game() !== expected) faults.push(`${key} at ${code} left "${game()}", and not "${expected}"`);
}

// What each layout types at the places of these US keys, and the US key that each should count as.
const us = "12qwertyuiopasdfghjklzxcvbnm/";
const layouts = [
  ["Russian", "12йцукенгшщзфывапролдячсмить.", "12qwertyuiopasdfghjklzxcvbnm."],
  ["Russian with Caps Lock", "12ЙЦУКЕНГШЩЗФЫВАПРОЛДЯЧСМИТЬ.", "12QWERTYUIOPASDFGHJKLZXCVBNM."],
  ["Greek", "12;ςερτυθιοπασδφγηξκλζχψωβνμ/", "12;wertyuiopasdfghjklzxcvbnm/"],
  ["Thai", "ๅ/ๆไำพะัีรนยฟหกดเ้่าสผปแอิืทฝ", "1/qwertyuiopasdfghjklzxcvbnm/"],
  ["French", "&éazertyuiopqsdfghjklwxcvbn,!", "&_azertyuiopqsdfghjklwxcvbn,!"],
  ["Turkish F", "12fgğıodrnhpuieaütkmljövcçzs.", "12fg__odrnhpuiea_tkmlj_vc_zs."],
];

const place = key => key === "/" ? "Slash" : key < "a" ? `Digit${key}` : `Key${key.toUpperCase()}`;

// Between them, these have a step in each direction, and a choice.
const positions = [steps("east", "east"), steps("east", "east", "north"), westCut];

// All that a key does in each of those positions.
async function effect(...key) {
  const found = [];
  for (const moves of positions) {
    await show(moves);
    const was_taken = await press(...key);
    const dialog = document.querySelector("dialog");
    found.push(was_taken ? `${game()} ${dialog?.ariaLabel ?? ""}` : "");
    dialog?.querySelector("footer button").click();
  }
  return found.join();
}

async function expectSame(name, [key, code, held], counts_as) {
  const [found, expected] = [await effect(key, code, held), await effect(counts_as, "", held)];
  if (found !== expected) faults.push(`${name}: ${key} at ${code} didn't count as ${counts_as}`);
}

async function tryKeys() {
  await waitFor("main");

  // These are Russian, and then French.
  await show([]);
  await expectGame("у", "KeyE", "full_harvest north_east");
  await expectGame("г", "KeyU", "full_harvest");
  await expectGame("л", "KeyK", "sudden_stop");
  await show(steps("east", "east"));
  await expectGame("z", "KeyW", "full_harvest east east south_west");

  for (const [name, typed, counts_as] of layouts) {
    for (const [i, key] of [...us].entries()) {
      await expectSame(name, [typed[i], place(key)], counts_as[i]);
    }
  }

  await expectSame("Thai with Shift", ["ฦ", "Slash", { shiftKey: true }], "?");
  await expectSame("Russian with Shift", ["?", "Digit7", { shiftKey: true }], "?");
  await expectSame("Russian with Shift", ["В", "KeyD", { shiftKey: true }], "D");
  await expectSame("Russian with Ctrl", ["в", "KeyD", { ctrlKey: true }], "d");
}

tryKeys().then(() => report(faults));
