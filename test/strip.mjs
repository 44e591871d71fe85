#!/usr/bin/env node
// A page test can't read the strip's pixels. This compares pictures of it with and without its
// things and its pegs, to see how much of a thing its peg hides.
import assert from "node:assert/strict";
import { withPage } from "./support/chromium.mjs";
import { installFrames } from "./support/frames.mjs";

const fiveKinds = "#yard-7-r00r11r16r24D01B02C03S04H05z";

// The next two functions run in the page.
async function showOnly(parts) {
  while (!find(".slot .peg")) await nextFrame(0);
  find(".strip").scrollIntoView();
  for (const part of document.querySelectorAll(".slot svg")) {
    part.style.visibility = part.matches(parts) ? "" : "hidden";
  }
}

async function measure(pngs) {
  const images = await Promise.all(pngs.map((png) => {
    return createImageBitmap(new Blob([Uint8Array.from(atob(png), (byte) => byte.charCodeAt(0))]));
  }));
  return [...document.querySelectorAll(".slot:has(.peg)")].map((slot) => {
    const { x, y, width, height } = slot.getBoundingClientRect();
    const [bare, thing, both] = images.map((image) => {
      const pen = new OffscreenCanvas(width, height).getContext("2d");
      pen.drawImage(image, -Math.round(x), -Math.round(y));
      return new Uint32Array(pen.getImageData(0, 0, width, height).data.buffer);
    });
    const drawn = [...thing.keys()].filter((at) => thing[at] !== bare[at]);
    const showing = drawn.filter((at) => both[at] === thing[at]).length / drawn.length;
    const pinkPixels = both.filter((color) => color === 0xff8c21e6).length;
    return { label: slot.ariaLabel, showing, pinkPixels };
  });
}

async function checkStrip({ inPage, screenshot }) {
  const pngs = [];
  for (const parts of ["none", ".drawing", "svg"]) {
    await inPage(showOnly, parts);
    pngs.push(await screenshot());
  }
  const slots = await inPage(measure, pngs);
  assert.equal(slots.length, 5);
  for (const slot of slots) {
    // A whole head has about 46 pixels of pure pink.
    const isClear = slot.showing >= 0.75 && slot.pinkPixels >= 40;
    assert(isClear, `At ${await inPage(() => innerWidth)} wide: ${JSON.stringify(slot)}`);
  }
}

// At 526 wide, the slots are just wide enough for a peg to stand beside its thing.
for (const [width, height] of [[320, 568], [390, 844], [526, 900], [844, 390]]) {
  await withPage({ prepare: [installFrames], screen: { width, height }, link: fiveKinds }, checkStrip);
}
