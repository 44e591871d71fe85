#!/usr/bin/env node
// "Every sound has a visible cause at that instant." This times the built page's stomps, as they
// reach the speaker, against their marks on the canvas.
import { setTimeout as sleep } from "node:timers/promises";
import { press } from "./support/helpers.mjs";
import { assertInStep, beats, takeNotes, watchAndPause, withEachSpeaker } from "./support/stomps.mjs";

// These two run in the page.
async function pasteAfterBeats(count, link) {
  const { seen } = senses;
  while (seen.length < count || performance.now() < seen[count - 1].by + 400) {
    await new Promise(requestAnimationFrame);
  }
  location.href = link;
}

function freeze(milliseconds) {
  const end = performance.now() + milliseconds;
  while (performance.now() < end);
}

await withEachSpeaker(async (speaker, { inPage }) => {
  assertInStep(await watchAndPause(inPage, beats), `With ${speaker}, from the start`);

  await inPage(press, ".play");
  assertInStep(await watchAndPause(inPage, beats), `With ${speaker}, after a pause`);

  // The show loses time while the page is frozen. The synthesizer has two beats to be set back in.
  await inPage(press, ".play");
  await sleep(100);
  await inPage(freeze, 500);
  const { seen, heard } = await watchAndPause(inPage, 2 + beats);
  const recovered = { seen: seen.slice(2), heard: heard.filter((time) => time > seen[1].by + 200) };
  assertInStep(recovered, `With ${speaker}, after a freeze`);

  // A link to a bare yard is pasted in when a beat has been planned, and sets the show's time back.
  await inPage(press, ".play");
  await inPage(pasteAfterBeats, beats, "#yard-7-r00r11r16r24z");
  await sleep(1000);
  assertInStep(await takeNotes(inPage), `With ${speaker}, as a link was pasted`);
  await inPage(press, ".start");
  assertInStep(await watchAndPause(inPage, beats), `With ${speaker}, after a link was pasted`);
});
