#!/usr/bin/env node
// Page tests have a simulated clock and no ears. This listens to what the built page really sends
// to the speaker.
import assert from "node:assert/strict";
import { withPage } from "./support/chromium.mjs";
import { press } from "./support/helpers.mjs";

function installEars() {
  let analyser;
  const connect = AudioNode.prototype.connect;
  AudioNode.prototype.connect = function (target, ...rest) {
    if (target instanceof AudioDestinationNode) {
      analyser = new AnalyserNode(this.context, { fftSize: 32768 });
      connect.call(this, analyser);
    }
    return connect.call(this, target, ...rest);
  };

  // The analyser holds more than a beat's worth of samples.
  window.peak = () => {
    const samples = new Float32Array(analyser.fftSize);
    analyser.getFloatTimeDomainData(samples);
    return samples.reduce((most, sample) => Math.max(most, Math.abs(sample)), 0);
  };

  window.becomesTrue = async (condition) => {
    for (let tries = 0; tries < 400 && !condition(); tries++) {
      await new Promise((resolve) => setTimeout(resolve, 50));
    }
    return Boolean(condition());
  };
}

const becomesLoud = () => becomesTrue(() => peak() > 0.2);
const becomesSilent = () => becomesTrue(() => peak() < 0.001);

function setVolume(percent) {
  const slider = find("[aria-label=Volume]");
  slider.value = percent;
  slider.dispatchEvent(new Event("input", { bubbles: true }));
}

await withPage({ prepare: [installEars], isRealTime: true }, async ({ inPage }) => {
  assert(await inPage(() => becomesTrue(() => find(".start"))), "it loads");
  assert.equal(await inPage(() => peak()), 0, "it's silent until it's started");
  await inPage(press, ".start");
  assert(await inPage(becomesLoud), "it plays once it's started");
  await inPage(press, ".play");
  assert(await inPage(becomesSilent), "a pause silences it");
  await inPage(press, ".play");
  assert(await inPage(becomesLoud), "it plays again after a pause");
  await inPage(setVolume, 0);
  assert(await inPage(becomesSilent), "the volume can be turned right down");
});
