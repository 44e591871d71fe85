#!/usr/bin/env node
// Listens to the built page in real time, while its window is hidden, while its graphics restart and
// while it's resized.
import assert from "node:assert/strict";
import { setTimeout as sleep } from "node:timers/promises";
import { press } from "./support/helpers.mjs";
import {
  assertInStep,
  beats,
  mostAdrift,
  takeNotes,
  watchAndPause,
  withEachSpeaker,
} from "./support/stomps.mjs";

// This runs in the page, until the synthesizer has been told of a beat that it hasn't yet played.
async function waitForPlannedBeat() {
  const { seen, speakerDelay } = senses;
  while (seen.length < 2 || performance.now() < seen[1].by + 420 - speakerDelay()) {
    await new Promise(requestAnimationFrame);
  }
  addEventListener("visibilitychange", () => (senses.hiddenAt ??= performance.now()));
}

// This runs in the page, until just after a beat, so that the next falls due while the picture is lost.
async function watchForLoss() {
  for (const name of ["contextlost", "contextrestored"]) {
    addEventListener(name, () => (senses[name] = performance.now()), { capture: true });
  }
  const { seen } = senses;
  while (seen.length < 2 || performance.now() < seen[1].by + 80) await new Promise(requestAnimationFrame);
}

// This runs in the page, and leaves only the stomps that were seen once the picture was back.
async function waitForPicture() {
  while (!senses.contextrestored) await new Promise(requestAnimationFrame);
  const { contextlost, contextrestored, speakerDelay, seen, heard } = senses;
  seen.splice(0);
  return { silentFrom: contextlost + speakerDelay(), backAt: contextrestored, heard: heard.splice(0) };
}

// This runs in the page, and changes its width on every frame, as dragging the window's edge does.
async function resizeAndPause(milliseconds) {
  const { style } = find("main");
  for (let frame = 1, end = performance.now() + milliseconds; performance.now() < end; frame++) {
    style.marginRight = `${frame % 100}px`;
    await new Promise(requestAnimationFrame);
  }
  press(".play");
}

await withEachSpeaker(async (speaker, { inPage, setWindow, devTools }) => {
  await inPage(waitForPlannedBeat);
  await setWindow({ windowState: "minimized" });
  await sleep(1000);

  // What's already on its way out of the speaker can't be called back.
  const silentFrom = await inPage(() => senses.hiddenAt + senses.speakerDelay());
  const overrun = Math.round((await takeNotes(inPage)).heard.at(-1) - silentFrom);
  assert(overrun <= mostAdrift, `With ${speaker}, a stomp began ${overrun} ms into a hidden tab`);

  await setWindow({ windowState: "normal" });
  assertInStep(await watchAndPause(inPage, beats), `With ${speaker}, after being hidden`);

  await inPage(press, ".play");
  await inPage(watchForLoss);
  await devTools("Browser.crashGpuProcess");
  const lost = await inPage(waitForPicture);
  const unseen = Math.round(lost.heard.at(-1) - lost.silentFrom);
  assert(unseen <= mostAdrift, `With ${speaker}, a stomp began ${unseen} ms into a lost picture`);
  const back = await watchAndPause(inPage, beats);
  assertInStep(back, `With ${speaker}, after the graphics restarted`);
  assert(back.seen[0].by - lost.backAt < 2000, `With ${speaker}, the getaway was slow to go on`);

  // The tempo is never under 104 beats a minute.
  await setWindow({ width: 1440, height: 1000 });
  await sleep(1000);
  await takeNotes(inPage);
  await inPage(press, ".play");
  await inPage(resizeAndPause, 4000);
  const { heard } = await takeNotes(inPage);
  const tempo = Math.round((60_000 * (heard.length - 1)) / (heard.at(-1) - heard[0]));
  assert(tempo >= 104, `With ${speaker}, resizing slowed the pulse to ${tempo} beats a minute`);
});
