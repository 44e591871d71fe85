#!/usr/bin/env node
// Lays the built page out with the browser's font set larger, which a page test can't do.
import assert from "node:assert/strict";
import { setPriority } from "node:os";
import { withPage } from "./support/chromium.mjs";

// The scripts that run beside this one keep real time.
setPriority(19);

// This runs in the page.
async function measure() {
  const find = (selector) => document.querySelector(selector);
  while (!find(".start")) await new Promise(setTimeout);
  const boxOf = (selector) => find(selector).getBoundingClientRect();
  const { clientWidth, clientHeight, scrollWidth } = document.documentElement;
  const isOutOfSight = (selector) => {
    const { left, top, right, bottom } = boxOf(selector);
    return left < 0 || top < 0 || right > clientWidth || bottom > clientHeight + 0.5;
  };
  const styleOf = (selector, name) => parseFloat(getComputedStyle(find(selector))[name]);
  const controls = [".play", ".sweep", ".peg-switch", ".more", ".tray", ".tray :last-child"];
  return {
    lostControls: controls.filter(isOutOfSight),
    lostExtras: [".strip", ".volume input"].filter(isOutOfSight),
    scrollsSideways: scrollWidth > clientWidth,
    hintLines: Math.round(boxOf(".hint").height / styleOf(".hint span", "lineHeight")),
    hintSize: styleOf(".hint span", "fontSize"),
    captionSize: styleOf(".caption", "fontSize"),
  };
}

await withPage(process.env.SITE, () => {}, async (inPage, _, __, devTools) => {
  const layOut = async (font, width, height) => {
    await devTools("Page.setFontSizes", { fontSizes: { standard: font } });
    await devTools("Emulation.setDeviceMetricsOverride", { width, height, deviceScaleFactor: 1, mobile: false });
    const page = await inPage(measure);
    const report = `With a font of ${font} at ${width} by ${height}: ${JSON.stringify(page)}`;
    assert(page.lostControls.length === 0 && !page.scrollsSideways, report);
    return { ...page, report };
  };

  for (const font of [20, 24]) {
    for (const [width, height] of [[568, 320], [844, 390], [1024, 600]]) await layOut(font, width, height);
    for (const [width, height] of [[1280, 720], [1366, 650]]) {
      const { lostExtras, hintLines, report } = await layOut(font, width, height);
      assert(lostExtras.length === 0 && hintLines <= 3, report);
    }
  }

  const roomy = await layOut(24, 1920, 950);
  assert.deepEqual([roomy.captionSize, roomy.hintSize], [24.96, 19.2], roomy.report);
});
