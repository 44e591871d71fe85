#!/usr/bin/env node
// "Every sound has a visible cause at that instant." This times the built page's stomps, as they
// reach the speaker, against their marks on the canvas.
import assert from "node:assert/strict";
import { setTimeout as sleep } from "node:timers/promises";
import { withPage } from "./support/chromium.mjs";
import { installSenses } from "./support/senses.mjs";

// These are in milliseconds. The synthesizer lets its clock drift by 60, and a stomp's bass takes
// up to 30 more to build up.
const mostAdrift = 90;
const usuallyAdrift = 50;

const beats = 5;

// The next four functions run in the page.
async function waitUntilReady() {
  while (!(senses.isListening && document.querySelector(".start"))) {
    await new Promise(requestAnimationFrame);
  }
}

const press = (selector) => document.querySelector(selector).click();

// It pauses about 160 ms before a beat, when the synthesizer has already been told of that beat.
async function pauseAfterBeats(count) {
  const { seen } = senses;
  while (seen.length < count) await new Promise(requestAnimationFrame);
  while (performance.now() < seen[count - 1].by + 400) await new Promise(requestAnimationFrame);
  document.querySelector(".play").click();
}

function freeze(milliseconds) {
  const end = performance.now() + milliseconds;
  while (performance.now() < end);
}

// A stomp happens between two frames. This is how much later it was heard, or earlier if negative.
const lagOf = (time, { after, by }) => time - Math.min(Math.max(time, after), by);

function assertInStep({ seen, heard }, when) {
  const bySize = (a, b) => Math.abs(a) - Math.abs(b);
  const lags = heard.map((time) => seen.map((sight) => lagOf(time, sight)).sort(bySize)[0]);
  const report = `${when}, ${seen.length} were seen, with lags of [${lags.map(Math.round)}] ms`;
  assert(lags.every((lag) => Math.abs(lag) <= mostAdrift), `A stomp had no picture. ${report}`);

  // The first one after a pause may come too soon for the speaker, and is then skipped.
  const isHeard = (sight) => heard.some((time) => Math.abs(lagOf(time, sight)) <= mostAdrift);
  assert(seen.slice(1, beats).every(isHeard), `A stomp had no sound. ${report}`);

  const median = lags.sort(bySize)[Math.floor(lags.length / 2)];
  assert(Math.abs(median) <= usuallyAdrift, `Most stomps were out of step. ${report}`);
}

async function checkTiming(speaker, inPage) {
  const takeNotes = () =>
    inPage(() => ({ seen: senses.seen.splice(0), heard: senses.heard.splice(0) }));

  async function watchAndPause(count) {
    await inPage(pauseAfterBeats, count);
    await sleep(1000);
    return takeNotes();
  }

  await inPage(waitUntilReady);
  await inPage(press, ".sweep");
  await sleep(1000);
  await inPage(press, ".start");
  assertInStep(await watchAndPause(beats), `With ${speaker}, from the start`);

  await inPage(press, ".play");
  assertInStep(await watchAndPause(beats), `With ${speaker}, after a pause`);

  // The show loses time while the page is frozen. The synthesizer has two beats to be set back in.
  await inPage(press, ".play");
  await sleep(100);
  await inPage(freeze, 500);
  const { seen, heard } = await watchAndPause(2 + beats);
  const recovered = { seen: seen.slice(2), heard: heard.filter((time) => time > seen[1].by + 200) };
  assertInStep(recovered, `With ${speaker}, after a freeze`);
}

// Each speaker has the seconds by which it's slower than the browser's own.
for (const [speaker, extraDelay] of [["a wired speaker", 0], ["a wireless speaker", 0.22]]) {
  const prepare = `() => (${installSenses})(${extraDelay})`;
  await withPage(process.env.SITE, prepare, (inPage) => checkTiming(speaker, inPage));
}
