#!/usr/bin/env node
// Plays the built page in Chromium, in real time, and measures what reaches the audio output. The
// page tests stop at the Speakers port, so only this can tell that the page makes any sound.
import assert from "node:assert/strict";
import { withBrowser } from "./support/chromium.mjs";

// A peak of 1 is all that the speakers take.
const LOUD = 0.05;
const QUIET = 0.01;

// This runs in the page before its own scripts, and puts a meter for each ear on the output.
function installMeters() {
  window.AudioContext = class extends AudioContext {
    #output = new GainNode(this);

    constructor(...options) {
      super(...options);
      const splitter = new ChannelSplitterNode(this, { numberOfOutputs: 2 });
      const meters = [0, 1].map(() => new AnalyserNode(this, { fftSize: 8192 }));
      this.#output.connect(super.destination);
      this.#output.connect(splitter);
      meters.forEach((meter, ear) => splitter.connect(meter, ear));
      window.audio = this;
      window.peaks = () => meters.map((meter) => {
        const samples = new Float32Array(meter.fftSize);
        meter.getFloatTimeDomainData(samples);
        return Math.max(...samples.map(Math.abs));
      });
    }

    get destination() { return this.#output; }
  };
}

const isLoud = `window.peaks?.().every((peak) => peak > ${LOUD})`;
const isQuiet = `peaks().every((peak) => peak < ${QUIET})`;
const clock = `document.querySelector("[role=timer]").textContent`;

// This goes by the audio's own clock, which a busy machine can only hold back.
async function listenFor(page, seconds) {
  const end = await page.run("audio.currentTime") + seconds;
  await page.waitUntil(`audio.currentTime >= ${end}`, "the audio clock to move on");
}

async function waitForNextBar(page) {
  await page.waitUntil(`${clock} != "${await page.run(clock)}"`, "the next bar");
}

// The ballad's strings hold a chord for the whole of a bar, which is over two and a half seconds.
// So soon after a bar begins, it isn't enough for the page just to stop sending notes.
async function expectToCutOff(page, button) {
  await waitForNextBar(page);
  await listenFor(page, 0.2);
  await page.waitUntil(isLoud, `the ballad to sound, before ${button}`);
  await page.click(button);
  await listenFor(page, 1.6);
  assert(await page.run(isQuiet), `${button} left peaks of ${await page.run("peaks()")}`);
}

// The ballad is cued, and its first chord is still being held as the headphones come off.
async function checkHeadphones(page) {
  await page.click("Pause");
  await page.waitUntil(isQuiet, "the pause to fall silent");
  await page.click("Listen in the headphones");
  await page.waitUntil(isLoud, "the headphones to sound during a pause");
  await page.click("Listen in the headphones");
  await listenFor(page, 1.6);
  assert(await page.run(isQuiet), `the headphones left peaks of ${await page.run("peaks()")}`);
}

async function checkSound(page) {
  await page.click("Start the night");
  await page.waitUntil(isLoud, "the first record to sound in both ears");
  await page.click("Cue Thunder in July");
  await checkHeadphones(page);
  await page.click("Quick cut");
  await page.click("Bring it in");
  await page.waitUntil(`document.body.innerText.includes("Nothing yet")`, "the cut to end");

  await expectToCutOff(page, "Mute");
  await page.click("Mute");
  await expectToCutOff(page, "Pause");
  await page.click("Play");
  await expectToCutOff(page, "Call it a night");
  await page.click("Lights up");
  await page.click("Play the night again");
  await page.waitUntil(isLoud, "a second night to sound");
}

async function checkSilentGame(page) {
  await page.click("Start the night");
  await page.waitUntil(`document.body.innerText.includes("can’t make the sound")`, "the notice");
  await page.waitUntil(`document.querySelectorAll(".name-tag").length == 3`, "three dancers");
}

await withBrowser(async (open) => {
  await open(`(${installMeters})()`, checkSound);

  // A browser may have no Web Audio at all, and a page without https has no audio thread.
  await open("delete window.AudioContext", checkSilentGame);
  await open("delete BaseAudioContext.prototype.audioWorklet", checkSilentGame);
});
