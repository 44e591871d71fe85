#!/usr/bin/env node
// Listens to the built page in real time, while its window is hidden.
import assert from "node:assert/strict";
import { setTimeout as sleep } from "node:timers/promises";
import {
  assertInStep,
  beats,
  mostAdrift,
  takeNotes,
  watchAndPause,
  withEachSpeaker,
} from "./support/stomps.mjs";

// This runs in the page, until the synthesizer has been told of a beat that it hasn't yet played.
async function waitForPlannedBeat() {
  const { seen, speakerDelay } = senses;
  while (seen.length < 2 || performance.now() < seen[1].by + 420 - speakerDelay()) {
    await new Promise(requestAnimationFrame);
  }
  addEventListener("visibilitychange", () => (senses.hiddenAt ??= performance.now()));
}

await withEachSpeaker(async (speaker, inPage, setWindow) => {
  await inPage(waitForPlannedBeat);
  await setWindow({ windowState: "minimized" });
  await sleep(1000);

  // What's already on its way out of the speaker can't be called back.
  const silentFrom = await inPage(() => senses.hiddenAt + senses.speakerDelay());
  const overrun = Math.round((await takeNotes(inPage)).heard.at(-1) - silentFrom);
  assert(overrun <= mostAdrift, `With ${speaker}, a stomp began ${overrun} ms into a hidden tab`);

  await setWindow({ windowState: "normal" });
  assertInStep(await watchAndPause(inPage, beats), `With ${speaker}, after being hidden`);
});
