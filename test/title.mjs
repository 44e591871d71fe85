#!/usr/bin/env node
// "Nothing hides a sound's cause." A page test reads a canvas's own pixels, whatever lies over it.
// This compares them with what the screen shows, in a yard so small that the crab crosses the title.
import assert from "node:assert/strict";
import { withPage } from "./support/chromium.mjs";
import { installFrames } from "./support/frames.mjs";

// This runs in the page. Of the action's opaque pixels, it counts those that the screen doesn't
// show, and those that are where the title and the caption are.
async function compareWith(png) {
  const { width, height } = find("#action");
  const pixelsOf = (image) => {
    const pen = new OffscreenCanvas(width, height).getContext("2d");
    pen.drawImage(image, 0, 0);
    return new Uint32Array(pen.getImageData(0, 0, width, height).data.buffer);
  };
  const bytes = Uint8Array.from(atob(png), (byte) => byte.charCodeAt(0));
  const shown = pixelsOf(await createImageBitmap(new Blob([bytes])));
  const drawn = pixelsOf(find("#action"));
  const opaque = [...drawn.keys()].filter((at) => drawn[at] >>> 24 === 255);
  const countOn = (selector) => {
    const { left, top, right, bottom } = boxOf(selector);
    const isOn = (x, y) => left <= x && x < right && top <= y && y < bottom;
    return opaque.filter((at) => isOn(at % width, Math.floor(at / width))).length;
  };
  const covered = opaque.filter((at) => shown[at] !== drawn[at]).length;
  return { covered, onTitle: countOn("h1"), onCaption: countOn(".caption") };
}

async function watchFirstLap({ inPage, screenshot }) {
  await inPage(() => startGetaway());
  const frames = [];
  while (await inPage(() => find(".gauges div:nth-child(4) dd").textContent === "1")) {
    await inPage(() => nextFrame(200));
    frames.push(await inPage(compareWith, await screenshot()));
    const { covered } = frames.at(-1);
    assert.equal(covered, 0, `In frame ${frames.length}, ${covered} of the action's pixels are covered`);
  }
  assert(frames.some(({ onTitle }) => onTitle > 0), "Nothing crossed the title");
  assert(frames.some(({ onCaption }) => onCaption > 0), "Nothing crossed the caption");
}

await withPage({ prepare: [installFrames], screen: { width: 568, height: 320 } }, watchFirstLap);
