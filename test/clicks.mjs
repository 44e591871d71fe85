#!/usr/bin/env node
// "A click on a thing that I can see acts on that thing, and on no other." This clicks in and around
// pairs of things in the built page, and takes the right answer from what the page has drawn.
import assert from "node:assert/strict";
import { withPage } from "./support/chromium.mjs";
import { installFrames } from "./support/frames.mjs";
import { randomFrom } from "./support/helpers.mjs";
import { installSprites } from "./support/sprites.mjs";

const { below, state } = randomFrom(1);

// Each two kinds, each loose or pegged, with the second on the first's spot or on either side of it.
function* pairs() {
  const letters = { duck: "d", bottle: "b", coconut: "c", spoon: "s", shell: "h" };
  const kinds = Object.keys(letters);
  for (const first of kinds) for (const second of kinds.filter((kind) => kind !== first)) {
    for (const pegs of [0, 1, 2, 3]) {
      const [spot, gap] = [below(32), [31, 0, 0, 1][below(4)]];
      const things = [
        { kind: first, spot, isPegged: pegs % 2 === 1 },
        { kind: second, spot: (spot + gap) % 32, isPegged: pegs >= 2 },
      ];

      // A thing's place in the link decides how it's tilted, and how far to one side it lies.
      const parts = ["r00", "r11", "r16", "r24"];
      for (const { kind, spot, isPegged } of things) {
        const letter = isPegged ? letters[kind].toUpperCase() : letters[kind];
        parts.splice(below(parts.length + 1), 0, letter + String(spot).padStart(2, "0"));
      }
      yield { things, link: `#yard-7-${parts.join("")}z` };
    }
  }
}

// The next three functions run in the page.
const open = (link) => openYard(link);

// Finds a pixel on each thing, a near miss and one that's clear of both. Each is the hardest that it
// sees of its sort, short of being too close to call.
function findTargets(things, luck) {
  const kinds = things.map(({ kind }) => kind);
  const { middles, scale, beyondReach, shows } = readSprites(things);
  const { fraction } = randomFrom(luck);
  const far = Math.ceil(30 * scale);
  const targets = {};
  const offer = (where, margin, target) => {
    if (margin < (targets[where]?.margin ?? Infinity)) targets[where] = { ...target, margin };
  };
  for (let tries = 0; tries < 80 / scale ** 2; tries++) {
    const middle = middles[tries % middles.length];
    const [x, y] = [middle.x, middle.y].map((at) => Math.round(at + (110 * fraction() - 55) * scale));
    const distances = { [kinds[0]]: far, [kinds[1]]: far, nothing: far };
    for (let dx = -far; dx < far; dx++) for (let dy = -far; dy < far; dy++) {
      const distance = Math.sqrt((dx + 0.5) ** 2 + (dy + 0.5) ** 2);
      for (const what in distances) {
        if (distance < distances[what] && shows(x + dx, y + dy, what)) distances[what] = distance;
      }
    }
    const [kind, other] = kinds.toSorted((a, b) => distances[a] - distances[b]);
    const [gap, otherGap, beyond] = [distances[kind], distances[other], beyondReach(x, y)];
    if (Math.min(otherGap, distances.nothing) > 2) offer(`on the ${kind}`, otherGap, { x, y, kind });
    if (gap > 2 && beyond < -1 && otherGap > gap + 2) offer("near", otherGap, { x, y, kind });
    if (gap > 2 && beyond > 1) offer("clear", beyond, { x, y });
  }
  return targets;
}

async function clickAndReadStrip({ x, y }) {
  find("#action").dispatchEvent(new PointerEvent("click", { clientX: x, clientY: y, bubbles: true }));
  await nextFrame(0);
  const labels = [...document.querySelectorAll(".slot")].map((slot) => slot.ariaLabel.split(": ")[1]);
  return labels.flatMap((label) => label.split(", ")).filter((it) => !/root|clear/.test(it)).sort();
}

// With Peg off, a click frees a pegged thing and takes back a loose one. Elsewhere it drops a duck.
function thingsAfter(things, clicked) {
  const left = things.flatMap(({ kind, isPegged }) => {
    if (kind === clicked) return isPegged ? [kind] : [];
    return [isPegged ? `pegged ${kind}` : kind];
  });
  return (clicked ? left : [...left, "duck"]).sort();
}

for (const [width, height] of [[1280, 800], [390, 844]]) {
  const check = async ({ inPage }) => {
    await inPage(() => startGetaway());

    // Nothing here looks at the screen, and painting it would take most of the time.
    await inPage(() => (find("main").style.visibility = "hidden"));
    const faults = [], counts = { on: 0, near: 0, clear: 0 };
    for (const { things, link } of pairs()) {
      await inPage(open, link);
      const targets = await inPage(findTargets, things, state());
      for (const [where, target] of Object.entries(targets)) {
        counts[where.split(" ")[0]]++;
        const left = await inPage(clickAndReadStrip, target);
        if (`${left}` !== `${thingsAfter(things, target.kind)}`) {
          faults.push(`In ${link}, a click at ${target.x}, ${target.y} (${where}) left [${left}]`);
        }
        await inPage(open, link);
      }
    }
    const report = `At ${width} by ${height}, of these clicks: ${JSON.stringify(counts)}`;
    assert(counts.on >= 100 && counts.near >= 70 && counts.clear >= 70, `${report}, there are too few`);
    assert.equal(faults.length, 0, `${report}, ${faults.length} went wrong. ${faults[0]}`);
  };
  await withPage({ prepare: [installFrames, installSprites], screen: { width, height } }, check);
}
