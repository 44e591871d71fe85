#!/usr/bin/env node
// Reads the comic words of whole stories in the built page, as the browser's own font sets them.
import assert from "node:assert/strict";
import { withPage } from "./support/chromium.mjs";
import { installFrames } from "./support/frames.mjs";
import { installReader } from "./support/reader.mjs";

const millisecondsPerFrame = 40;

// Two convex outlines overlap unless a side of one has all of the other beyond it.
function overlap(one, other) {
  const isParted = (a, b) =>
    a.some((from, i) => {
      const to = a[(i + 1) % a.length];
      return b.every(({ x, y }) => (to.x - from.x) * (y - from.y) < (to.y - from.y) * (x - from.x));
    });
  return !isParted(one, other) && !isParted(other, one);
}

// These two are WCAG's formulas.
function luminance(hex) {
  const [red, green, blue] = [1, 3, 5]
    .map((at) => parseInt(hex.slice(at, at + 2), 16) / 255)
    .map((level) => (level <= 0.04045 ? level / 12.92 : ((level + 0.055) / 1.055) ** 2.4));
  return 0.2126 * red + 0.7152 * green + 0.0722 * blue;
}

function contrast(...colors) {
  const [dark, light] = colors.map(luminance).sort((a, b) => a - b);
  return (light + 0.05) / (dark + 0.05);
}

// How many frames have each fault.
function countFaults({ frames, width, height, panels }) {
  const isInside = ({ x, y }) => 0 <= x && x <= width && 0 <= y && y <= height;
  const framesWith = (isBad) =>
    frames.filter((frame) => frame.words.some((word) => isBad(word, frame))).length;
  return {
    cutOff: framesWith((word) => !word.outline.every(isInside)),
    onWord: framesWith((word, { words }) =>
      words.some((other) => other !== word && overlap(word.outline, other.outline)),
    ),
    onWater: framesWith((word, { water }) => water && overlap(word.outline, water)),
    underPanel: framesWith((word) => panels.some((panel) => overlap(word.outline, panel))),
    small: framesWith((word) => !(word.pixels >= 9)),
    pale: framesWith((word) => contrast(word.color, word.halo) < 3),
    silentKnock: frames.filter(
      ({ milliliters, words }, i) =>
        milliliters < frames[i - 1]?.milliliters &&
        !words.some(({ text, opacity }) => /^(bong|bang|bing|bink!)$/.test(text) && opacity === 1),
    ).length,
  };
}

// This has things of every kind on spots 9 to 24, along the far side of the path.
const farSide = "#yard-7-r00r11r16r24H09d10B11c12S13h14D15b16C17s18H19d20B21c22S23h24z";

// The opening yard has room for 11 tosses, and a twelfth brings up a notice.
for (const [width, height, tosses, link] of [
  [1280, 800, 0],
  [1280, 800, 12],
  [390, 800, 0],
  [390, 800, 12],
  [568, 320, 12],
  [568, 320, 1, farSide],
  [800, 1080, 12],
  [1920, 1200, 12],
]) {
  const check = async ({ inPage }) => {
    const story = await inPage((...values) => readStory(...values), tosses, millisecondsPerFrame);
    const when = `At ${width} by ${height} with ${tosses} tosses, in ${story.frames.length} frames`;
    assert.deepEqual([story.things, story.panels.length], tosses ? [20, 2] : [9, 1], when);
    assert(story.frames.some(({ water }) => water), `${when}, no water was found`);
    const faults = countFaults(story);
    assert(!Object.values(faults).some(Boolean), `${when}: ${JSON.stringify(faults)}`);
  };
  await withPage({ prepare: [installFrames, installReader], screen: { width, height }, link }, check);
}
