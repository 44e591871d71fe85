#!/usr/bin/env node
// Lays the built page out with the browser's font set larger, which a page test can't do.
import assert from "node:assert/strict";
import { withPage } from "./support/chromium.mjs";
import { randomFrom } from "./support/helpers.mjs";

// This runs in the page.
async function measure() {
  while (!find(".start")) await new Promise(setTimeout);

  // The canvases take no room, and are slow to paint at each size.
  for (const canvas of document.querySelectorAll("canvas")) canvas.style.display = "none";

  // Nothing is pegged, so this brings up a notice.
  while (!find(".toast")) {
    find("main").dispatchEvent(new KeyboardEvent("keydown", { key: "l", code: "KeyL", bubbles: true }));
    await new Promise(setTimeout);
  }
  for (const animation of document.getAnimations()) animation.finish();
  const { clientWidth, clientHeight, scrollWidth } = document.documentElement;
  const isOutOfSight = (selector) => {
    const { left, top, right, bottom } = boxOf(selector);
    return left < 0 || top < 0 || right > clientWidth || bottom > clientHeight + 0.5;
  };
  const styleOf = (selector, name) => parseFloat(getComputedStyle(find(selector))[name]);
  const controls = [".play", ".sweep", ".peg-switch", ".more", ".tray", ".tray :last-child"];
  const overlap = (one, other) => boxesOverlap(boxOf(one), boxOf(other));
  const apart = [...controls.slice(0, -1), ".volume", ".hint", ".start", "header"];
  const spills = (element) => element.scrollWidth > element.clientWidth + 1;
  return {
    lostControls: controls.filter(isOutOfSight),
    overlapping: apart.filter((one) => apart.some((other) => other !== one && overlap(one, other))),
    underNotice: controls.filter((selector) => overlap(selector, ".toast")),
    spilling: [...controls, ".controls", ".gauges"].filter((selector) => spills(find(selector))),
    lostExtras: [".strip", ".volume :last-child"].filter(isOutOfSight),
    scrollsSideways: scrollWidth > clientWidth,
    hintLines: Math.round(boxOf(".hint").height / styleOf(".hint span", "lineHeight")),
    hintSize: styleOf(".hint span", "fontSize"),
    yardHeight: Math.round(boxOf(".stage").height),
    gaugesAre: overlap(".gauges", ".stage") ? "in the corner" : "below",
    hasTrayLabels: styleOf(".tray button", "fontSize") > 0,
    captionSize: styleOf(".caption", "fontSize"),
  };
}

async function checkLayouts({ inPage, setScreen }) {
  const layOut = async (font, width, height) => {
    await setScreen({ width, height, font });
    const page = await inPage(measure);
    const report = `With a font of ${font} at ${width} by ${height}: ${JSON.stringify(page)}`;
    const faults = [...page.lostControls, ...page.overlapping, ...page.underNotice, ...page.spilling];
    assert(faults.length === 0 && !page.scrollsSideways, report);
    return { ...page, report };
  };

  for (const font of [20, 24]) {
    for (const [width, height] of [[568, 320], [844, 390], [1024, 600]]) await layOut(font, width, height);
    for (const [width, height] of [[1280, 720], [1366, 650]]) {
      const { lostExtras, hintLines, report } = await layOut(font, width, height);
      assert(lostExtras.length === 0 && hintLines <= 3, report);
    }
  }

  const roomy = await layOut(24, 1920, 950);
  assert.deepEqual([roomy.captionSize, roomy.hintSize], [24.96, 19.2], roomy.report);

  // These lie on both sides of each size at which the layout changes, with one font or another.
  const widths = [568, 667, 800, 801, 961, 1080, 1201, 1241, 1280, 1441, 1551, 1600, 1861, 1920];
  const heights = [320, 375, 480, 481, 560, 650, 721, 1000];
  const windows = widths.flatMap((width) => heights.map((height) => [width, height]));
  const { between } = randomFrom(1);
  for (let i = 0; i < 60; i++) windows.push([between(568, 2000), between(320, 1000)]);
  for (const [width, height] of windows) {
    let smaller = await layOut(16, width, height);
    for (const font of [between(17, 19), between(20, 23), 24]) {
      const page = await layOut(font, width, height);
      assert(page.hintSize >= smaller.hintSize && page.captionSize >= smaller.captionSize, page.report);
      if (width >= 1000 && height >= 560) assert(page.hintSize > 12.8, page.report);
      smaller = page;
    }
  }
}

async function checkYards({ inPage, setScreen }) {
  for (const [font, width, height, ...wanted] of [
    [16, 1280, 800, 688, "in the corner", true],
    [16, 1279, 800, 649, "below", true],
    [16, 1280, 801, 650, "below", true],
    [16, 390, 844, 566, "below", false],
    [16, 568, 320, 224, "below", false],
    [24, 1366, 650, 427, "below", false],
    [24, 1920, 950, 784, "in the corner", true],
  ]) {
    await setScreen({ width, height, font });
    const { yardHeight, gaugesAre, hasTrayLabels } = await inPage(measure);
    assert.deepEqual([font, width, height, yardHeight, gaugesAre, hasTrayLabels], [font, width, height, ...wanted]);
  }
}

await withPage({}, checkYards);
await withPage({}, checkLayouts);

// Without sound, a message takes the volume's place.
await withPage({ prepare: [() => delete window.AudioContext] }, checkLayouts);
