#!/usr/bin/env node
// Page tests have a simulated clock and no ears. This listens to what the built page really sends
// to the speaker.
import assert from "node:assert/strict";
import { withPage } from "./support/chromium.mjs";
import { press } from "./support/helpers.mjs";
import { bottles } from "./support/links.mjs";

function installEars() {
  let analyser;
  const connect = AudioNode.prototype.connect;
  AudioNode.prototype.connect = function (target, ...rest) {
    if (target instanceof AudioDestinationNode) {
      analyser = new AnalyserNode(this.context, { fftSize: 32768 });
      connect.call(this, analyser);
    }
    return connect.call(this, target, ...rest);
  };

  // The analyser holds more than a beat's worth of samples.
  window.readSamples = () => {
    const samples = new Float32Array(analyser.fftSize);
    analyser.getFloatTimeDomainData(samples);
    return samples;
  };

  window.peak = () => readSamples().reduce((most, sample) => Math.max(most, Math.abs(sample)), 0);

  window.becomesTrue = async (condition) => {
    for (let tries = 0; tries < 400 && !condition(); tries++) {
      await new Promise((resolve) => setTimeout(resolve, 50));
    }
    return Boolean(condition());
  };
}

const loads = () => becomesTrue(() => find(".start"));
const becomesLoud = () => becomesTrue(() => peak() > 0.2);
const becomesSilent = () => becomesTrue(() => peak() < 0.001);

function setVolume(percent) {
  const slider = find("[aria-label=Volume]");
  slider.value = percent;
  slider.dispatchEvent(new Event("input", { bubbles: true }));
}

// Returns the samples' root mean square, which differs far less between two plays than their peak.
async function loudnessOfFirstLap() {
  let squares = 0, count = 0;
  press(".start");
  while (find(".gauges div:nth-child(4) dd").textContent === "1") {
    await new Promise((resolve) => setTimeout(resolve, 100));
    const samples = readSamples();
    for (const sample of samples) squares += sample ** 2;
    count += samples.length;
  }
  return Math.sqrt(squares / count);
}

await withPage({ prepare: [installEars], isRealTime: true }, async ({ inPage }) => {
  assert(await inPage(loads), "it loads");
  assert.equal(await inPage(() => peak()), 0, "it's silent until it's started");
  await inPage(press, ".start");
  assert(await inPage(becomesLoud), "it plays once it's started");
  await inPage(press, ".play");
  assert(await inPage(becomesSilent), "a pause silences it");
  await inPage(press, ".play");
  assert(await inPage(becomesLoud), "it plays again after a pause");
  await inPage(setVolume, 0);
  assert(await inPage(becomesSilent), "the volume can be turned right down");
});

const loudnesses = [];
for (const volume of [80, 40]) {
  await withPage({ prepare: [installEars], link: bottles, isRealTime: true }, async ({ inPage }) => {
    assert(await inPage(loads), "it loads");
    assert.equal(await inPage(() => find("[aria-label=Volume]").value), "80", "the volume starts at 80");
    if (volume !== 80) await inPage(setVolume, volume);
    loudnesses.push(await inPage(loudnessOfFirstLap));
  });
}
const share = loudnesses[1] / loudnesses[0];
assert(Math.abs(share - 0.25) <= 0.025, `At half the volume, the samples are ${share} as large`);
