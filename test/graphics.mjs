#!/usr/bin/env node
// Restarts Chromium's graphics under the built page. What follows should look just as it does in a
// getaway whose graphics were left alone.
import assert from "node:assert/strict";
import { isDeepStrictEqual } from "node:util";
import { withPage } from "./support/chromium.mjs";
import { installFrames } from "./support/frames.mjs";
import { press } from "./support/helpers.mjs";
import { bottles } from "./support/links.mjs";

// The next five functions run in the page.
async function play(frames, milliseconds = 200) {
  for (let i = 0; i < frames; i++) await nextFrame(milliseconds);
  return find("main").textContent;
}

async function startAfresh() {
  while (!find(".play")) await new Promise(setTimeout);
  await openYard(location.href);

  // The rest of the page fades by the real clock, and the browser doesn't always paint it alike.
  find("main").style.visibility = "hidden";
  for (const canvas of document.querySelectorAll("canvas")) canvas.style.visibility = "visible";
}

function setMargin(margin) {
  find("main").style.marginRight = margin;
}

async function backdropFits() {
  while (find("#backdrop").width !== find("#backdrop").clientWidth) await new Promise(setTimeout);
}

// Frames go on coming while the picture is lost, and none of them should move the getaway.
function watchForLoss(meanwhile) {
  const canvases = [...document.querySelectorAll("canvas")];
  const heard = (canvas, name) => new Promise((resolve) => canvas.addEventListener(name, resolve));
  window.restored = Promise.all(canvases.map((canvas) => heard(canvas, "contextrestored")));
  heard(find("#action"), "contextlost").then(async () => {
    meanwhile();
    for (let i = 0; i < 3 && find("#action").getContext("2d").isContextLost(); i++) await nextFrame(200);
  });
}

// Plays the bottles, and returns what the page shows after the interruption and from then on.
async function watch({ inPage, screenshot }, { before }, interrupt) {
  await inPage(startAfresh);
  await before(inPage);

  // Settled stains are painted once a bar, so they're a little paler when they're painted afresh.
  // A resize does that for both getaways alike.
  for (const margin of ["1px", ""]) {
    await inPage(setMargin, margin);
    await inPage(backdropFits);
  }

  await interrupt();
  await inPage(play, 5, 0);
  await inPage(backdropFits);

  // From six seconds in, these are just before the lap's end, as the spill of tick 8 squelches, and
  // once new spills have settled.
  const sights = [];
  for (const frames of [0, 13, 7, 15]) sights.push({ text: await inPage(play, frames), png: await screenshot() });
  return sights;
}

async function playSixSeconds(inPage) {
  await inPage(press, ".start");
  await inPage(play, 31);
}

const stories = {
  "during play": { before: playSixSeconds, waterAfterLap: "980 ml", screen: { width: 1280, height: 800 } },
  "before Start": { before: () => {}, waterAfterLap: "1200 ml" },
  "in a pause": {
    async before(inPage) {
      await playSixSeconds(inPage);
      await inPage(press, ".play");
      await inPage(play, 2);
    },
    waterAfterLap: "1035 ml",
  },
  "in the rain, with dry stains": {
    async before(inPage) {
      await inPage(press, ".start");
      while (!(await inPage(play, 5)).includes("Free water"));
    },
  },
  "and another at once": { before: playSixSeconds, restarts: 2 },
  "during which Start is pressed": { before: () => {}, meanwhile: () => press(".start") },
  "during which Pause is pressed": { before: playSixSeconds, meanwhile: () => press(".play") },
  "during which the window is resized": {
    before: playSixSeconds,
    meanwhile: () => void (find("main").style.marginRight = "200px"),
  },
};

for (const [when, story] of Object.entries(stories)) {
  const { meanwhile = () => {}, restarts = 1, screen = { width: 667, height: 375 } } = story;
  const check = async (page) => {
    const { inPage, devTools } = page;
    const wanted = await watch(page, story, () => inPage(meanwhile));
    const seen = await watch(page, story, async () => {
      for (let i = 0; i < restarts; i++) {
        await inPage(`() => (${watchForLoss})(${meanwhile})`);
        await devTools("Browser.crashGpuProcess");
        await inPage(() => restored);
      }
    });
    const differing = [...seen.keys()].filter((i) => !isDeepStrictEqual(seen[i], wanted[i]));
    assert.deepEqual(differing, [], `After a restart ${when}, these pictures differ: ${differing}`);
    if (story.waterAfterLap) assert(seen[1].text.includes(`Water${story.waterAfterLap}`), when);
  };
  await withPage({ prepare: [installFrames], screen, link: bottles }, check);
}
