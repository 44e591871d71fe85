// Plays the built page in a swept yard, and compares the stomps that are heard and seen.
import assert from "node:assert/strict";
import { setTimeout as sleep } from "node:timers/promises";
import { withPage } from "./chromium.mjs";
import { press } from "./helpers.mjs";
import { installSenses } from "./senses.mjs";

// These are in milliseconds. The synthesizer lets its clock drift by 60, and a stomp's bass takes
// up to 30 more to build up.
export const mostAdrift = 90;
const usuallyAdrift = 50;

export const beats = 5;

// The next two functions run in the page.
async function waitUntilReady() {
  while (!(senses.isListening && find(".start"))) {
    await new Promise(requestAnimationFrame);
  }
}

// It pauses about 160 ms before a beat, when the synthesizer has already been told of that beat.
async function pauseAfterBeats(count) {
  const { seen } = senses;
  while (seen.length < count) await new Promise(requestAnimationFrame);
  while (performance.now() < seen[count - 1].by + 400) await new Promise(requestAnimationFrame);
  press(".play");
}

// A stomp happens between two frames. This is how much later it was heard, or earlier if negative.
const lagOf = (time, { after, by }) => time - Math.min(Math.max(time, after), by);

export function assertInStep({ seen, heard }, when) {
  const bySize = (a, b) => Math.abs(a) - Math.abs(b);
  const lags = heard.map((time) => seen.map((sight) => lagOf(time, sight)).sort(bySize)[0]);
  const report = `${when}, ${seen.length} were seen, with lags of [${lags.map(Math.round)}] ms`;
  assert(lags.every((lag) => Math.abs(lag) <= mostAdrift), `A stomp had no picture. ${report}`);

  // The first one after a pause may come too soon for the speaker, and is then skipped.
  const isHeard = (sight) => heard.some((time) => Math.abs(lagOf(time, sight)) <= mostAdrift);
  assert(seen.slice(1, beats).every(isHeard), `A stomp had no sound. ${report}`);

  const median = lags.sort(bySize)[Math.floor(lags.length / 2)];
  assert(Math.abs(median) <= usuallyAdrift, `Most stomps were out of step. ${report}`);
}

export const takeNotes = (inPage) =>
  inPage(() => ({ seen: senses.seen.splice(0), heard: senses.heard.splice(0) }));

export async function watchAndPause(inPage, count) {
  await inPage(pauseAfterBeats, count);
  await sleep(1000);
  return takeNotes(inPage);
}

// Starts the getaway with each speaker in turn. Each has the seconds by which it's slower than the
// browser's own.
export async function withEachSpeaker(check) {
  for (const [speaker, extraDelay] of [["a wired speaker", 0], ["a wireless speaker", 0.22]]) {
    await withPage({ prepare: [[installSenses, extraDelay]], isRealTime: true }, async (page) => {
      const { inPage } = page;
      await inPage(waitUntilReady);
      await inPage(press, ".sweep");
      await sleep(1000);
      await inPage(press, ".start");
      await check(speaker, page);
    });
  }
}
