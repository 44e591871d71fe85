#!/usr/bin/env node
// Looks under Start, in narrow windows of many shapes and with several fonts, for anything that's
// drawn on the action's canvas: the crab, the pan, a thing or a peg.
import assert from "node:assert/strict";
import { withPage } from "./support/chromium.mjs";
import { randomFrom } from "./support/helpers.mjs";

// This runs in the page.
async function lookUnderStart() {
  const fits = (canvas) => canvas.width === canvas.clientWidth && canvas.height === canvas.clientHeight;
  while (!(find(".slot .peg") && fits(find("#action")))) await new Promise(requestAnimationFrame);

  // The backdrop is slow to paint at each size.
  find("#backdrop").style.display = "none";

  // Its shadow and its focus ring reach 4 pixels beyond it.
  const start = boxOf(".start");
  const [left, top, right, bottom] = [start.left - 4, start.top - 4, start.right + 4, start.bottom + 4];
  const { data } = find("#action").getContext("2d").getImageData(left, top, right - left, bottom - top);
  const isCovered = (selector) => boxesOverlap({ left, top, right, bottom }, boxOf(selector));
  const { clientWidth, clientHeight, scrollWidth } = document.documentElement;
  const isOnTop = (y) => find(".start").contains(document.elementFromPoint(clientWidth / 2, y));
  return {
    drawnPixels: data.filter((level, at) => at % 4 === 3 && level > 0).length,
    covered: ["header", ".controls"].filter(isCovered),
    isInSight: left >= 0 && top >= 0 && right <= clientWidth && bottom <= clientHeight,
    isOnTop: [start.top + 1, start.bottom - 1].every(isOnTop),
    scrollsSideways: scrollWidth > clientWidth,
  };
}

const wanted = { drawnPixels: 0, covered: [], isInSight: true, isOnTop: true, scrollsSideways: false };

const { between } = randomFrom(1);

// The bottles are on the far half of the path, and the coconuts on the near half.
for (const [letter, first] of [["B", 9], ["C", 25]]) {
  const spots = Array.from({ length: 16 }, (_, i) => String((first + i) % 32).padStart(2, "0"));
  const link = `#yard-7-r00r11r16r24${spots.map((spot) => letter + spot).join("")}z`;
  const windows = [[320, 550, 16], [320, 568, 16], [375, 553, 16], [375, 667, 16], [567, 550, 16]];
  for (let i = 0; i < 100; i++) {
    windows.push([between(320, 567), between(550, 1100), i % 2 ? 16 : between(17, 24)]);
  }

  const check = async ({ inPage, setScreen }) => {
    for (const [width, height, font] of windows) {
      await setScreen({ width, height, font });
      const seen = await inPage(lookUnderStart);
      assert.deepEqual(seen, wanted, `With a font of ${font} at ${width} by ${height}: ${JSON.stringify(seen)}`);
    }
  };
  await withPage({ screen: { width: 320, height: 550 }, link }, check);
}
