#!/usr/bin/env node
// Shares and pegs in a browser that will neither copy nor save, which a page test can't set up.
import assert from "node:assert/strict";
import { withPage } from "./support/chromium.mjs";
import { installFrames } from "./support/frames.mjs";
import { paste, press } from "./support/helpers.mjs";
import { bottles } from "./support/links.mjs";

// The next three functions run in the page.
function refuseEverything(hasClipboard) {
  const refuse = () => {
    throw new DOMException("Refused", "SecurityError");
  };
  const clipboard = hasClipboard ? { writeText: async () => refuse() } : undefined;
  Object.defineProperty(navigator, "clipboard", { value: clipboard });
  Object.defineProperty(window, "localStorage", { get: refuse });
  document.execCommand = () => false;
  window.found = async (selector) => {
    for (let tries = 0; tries < 400 && !find(selector); tries++) {
      await new Promise((resolve) => setTimeout(resolve, 50));
    }
    return find(selector);
  };
}

async function share() {
  (await found("#more")).click();
  (await found("[role=menuitem]")).click();
  const { value, selectionStart, selectionEnd } = await found(".uncopied input:focus");
  const box = boxOf(".uncopied");
  const isCovered = (selector) => boxesOverlap(box, boxOf(selector));
  return {
    selected: value.slice(selectionStart, selectionEnd),
    isInWindow: box.left >= 0 && box.right <= innerWidth && box.bottom <= innerHeight,
    covered: ["#action", ".controls > button", ".tray", ".peg-switch"].filter(isCovered),
    notices: document.querySelectorAll(".toast").length,
  };
}

async function waterAfter(frames) {
  for (let i = 0; i <= frames; i++) await nextFrame(200);
  return find(".gauges dd").textContent;
}

for (const [width, height, hasClipboard] of [[568, 320, true], [320, 640, false]]) {
  const prepare = [installFrames, [refuseEverything, hasClipboard]];
  const check = async ({ inPage }) => {
    await inPage(() => startGetaway());
    const selected = await inPage(() => location.href);
    assert.deepEqual(await inPage(share), { selected, isInWindow: true, covered: [], notices: 0 });
    assert.equal(await inPage(waterAfter, 10), "1145 ml", "the getaway carries on");

    await inPage(press, ".uncopied button");
    assert(await inPage(() => found("#more:focus").then(Boolean)), "the focus goes back");
    assert(await inPage(() => !find(".uncopied")), "the link is put away");

    // This is a paste of the link that's already in the address, which loads nothing.
    await inPage(paste, selected);
    assert.equal(await inPage(waterAfter, 2), "1200 ml", "the same link starts afresh");

    await inPage(press, "[aria-label$='pegged bottle']");
    await inPage(waterAfter, 1);
    const after = await inPage(() => [document.querySelectorAll(".slot .peg").length, location.hash]);
    assert.deepEqual(after, [3, ""], "a bottle can be freed, though that isn't saved");
  };
  await withPage({ prepare, screen: { width, height }, link: bottles }, check);
}
