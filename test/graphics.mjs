#!/usr/bin/env node
// Restarts Chromium's graphics under the built page. What follows should look just as it does in a
// getaway whose graphics were left alone.
import assert from "node:assert/strict";
import { setPriority } from "node:os";
import { setTimeout as sleep } from "node:timers/promises";
import { withPage } from "./support/chromium.mjs";
import { installFrames } from "./support/frames.mjs";

// The scripts that run beside this one keep real time.
setPriority(19);

const bottles = "#yard-7-r00r11r16r24B04B12B20B28z";

// The next five functions run in the page.
async function play(frames, milliseconds = 200) {
  for (let i = 0; i < frames; i++) await nextFrame(milliseconds);
  return find(".gauges dd").textContent;
}

function setMargin(margin) {
  find("main").style.marginRight = margin;
}

async function backdropFits() {
  while (find("#backdrop").width !== find("#backdrop").clientWidth) await new Promise(setTimeout);
}

// Frames go on coming while the picture is lost, and none of them should move the getaway.
function watchForLoss(meanwhile) {
  const canvases = [...document.querySelectorAll("canvas")];
  const heard = (canvas, name) => new Promise((resolve) => canvas.addEventListener(name, resolve));
  window.restored = Promise.all(canvases.map((canvas) => heard(canvas, "contextrestored")));
  heard(find("#action"), "contextlost").then(async () => {
    meanwhile();
    for (let i = 0; i < 3 && find("#action").getContext("2d").isContextLost(); i++) await nextFrame(200);
  });
}

const press = (selector) => find(selector).click();

// Plays the bottles, and returns what the screen shows after the interruption and from then on.
async function watch({ before, meanwhile = () => {}, restarts = 1 }, shouldRestart) {
  const sights = [];
  const steps = async (inPage, _, screenshot, devTools) => {
    const look = async (water) => sights.push({ water, png: await screenshot() });
    while (!(await inPage(() => window.find?.("#backdrop")?.width === innerWidth))) await sleep(50);
    await before(inPage);

    // Settled stains are painted once a bar, so they're a little paler when they're painted afresh.
    // A resize does that for both getaways alike.
    for (const margin of ["1px", ""]) {
      await inPage(setMargin, margin);
      await inPage(backdropFits);
    }

    if (!shouldRestart) await inPage(meanwhile);
    for (let i = 0; shouldRestart && i < restarts; i++) {
      await inPage(`() => (${watchForLoss})(${meanwhile})`);
      await devTools("Browser.crashGpuProcess");
      await inPage(() => restored);
    }
    await inPage(play, 5, 0);
    await inPage(backdropFits);
    await look(await inPage(play, 0));
    await look(await inPage(play, 13));
    await look(await inPage(play, 7));
    await look(await inPage(play, 25));
  };
  await withPage(process.env.SITE, installFrames, steps, { width: 1280, height: 800 }, bottles);
  return sights;
}

async function playSixSeconds(inPage) {
  await inPage(press, ".start");
  await inPage(play, 31);
}

const stories = {
  // The first lap ends 2.6 seconds later, and the spill of tick 8 squelches in the next look.
  "during play": { before: playSixSeconds, waterAfterLap: "980 ml" },
  "before Start": { before: () => {}, waterAfterLap: "1200 ml" },
  "in a pause": {
    async before(inPage) {
      await playSixSeconds(inPage);
      await inPage(press, ".play");
      await inPage(play, 2);
    },
    waterAfterLap: "1035 ml",
  },
  "in the rain, with dry stains": {
    async before(inPage) {
      await inPage(press, ".start");
      while (!(await inPage(() => find(".caption").textContent.includes("Free water")))) await inPage(play, 5);
    },
  },
  "and another at once": { before: playSixSeconds, restarts: 2 },
  "during which Start is pressed": { before: () => {}, meanwhile: () => find(".start").click() },
  "during which Pause is pressed": { before: playSixSeconds, meanwhile: () => find(".play").click() },
  "during which the window is resized": {
    before: playSixSeconds,
    meanwhile: () => void (find("main").style.marginRight = "200px"),
  },
};

for (const [when, story] of Object.entries(stories)) {
  const [wanted, seen] = [await watch(story, false), await watch(story, true)];
  const differing = [...seen.keys()].filter((i) => seen[i].png !== wanted[i].png);
  assert.deepEqual(differing, [], `After a restart ${when}, these pictures differ: ${differing}`);
  if (story.waterAfterLap) assert.equal(seen[1].water, story.waterAfterLap, when);
}
