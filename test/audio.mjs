#!/usr/bin/env node
// Listens to what the built page really sends to the audio output.
import assert from "node:assert/strict";
import { withChromium } from "./support/chromium.mjs";
import { giveUp, mute } from "./support/playing.mjs";

// This runs on the audio thread, so it misses no sample however busy the machine is.
const meter = `registerProcessor("meter", class extends AudioWorkletProcessor {
  process([[samples = []]]) {
    const energy = samples.reduce((sum, sample) => sum + sample * sample, 0) / sampleRate;
    if (energy > 0) this.port.postMessage(energy);
    return true;
  }
})`;

// This runs in the page, and puts the meter between the page and its audio output.
function tapOutput() {
  window.energy = 0;
  window.AudioContext = class extends AudioContext {
    constructor(...options) {
      super(...options);
      const output = new GainNode(this);
      output.connect(this.destination);
      Object.defineProperty(this, "destination", { value: output });
      this.audioWorklet.addModule("/meter.js").then(() => {
        const node = new AudioWorkletNode(this, "meter", { numberOfOutputs: 0 });
        node.port.onmessage = ({ data }) => window.energy += data;
        output.connect(node);
        window.audio = this;
      });
    }
  };
}

await withChromium({ "/meter.js": meter }, async openTab => {
  const tab = await openTab("/?trick=matinee-12", `(${tapOutput})()`);
  const moveMade = () => tab.waitFor(`!document.querySelector(".current .ahead")`);

  // The energy that reaches the output, from before `steps` until their sounds have died away.
  async function energyOf(steps) {
    await tab.evaluate("energy = 0");
    await steps();
    await moveMade();
    await tab.waitFor(`audio.state == "running"`);
    await tab.waitFor(`audio.currentTime > ${await tab.evaluate("audio.currentTime") + 0.8}`);
    return await tab.evaluate("energy");
  }

  await tab.click("h1");
  await tab.waitFor("window.audio");

  // Every move has a note, so a bark is what's heard beyond that.
  const note = await energyOf(() => tab.press("ArrowRight"));
  assert(note > 0.0001, `a move's note is heard, but its energy was ${note}`);
  const spin = await energyOf(() => tab.press("s"));
  assert(spin > 3 * note, `her bark is heard, but its move's energy was ${spin / note} notes`);

  const suspend = () => tab.evaluate("audio.suspend()");
  await suspend();
  const left = await energyOf(() => tab.press("ArrowLeft"));
  assert(left > 3 * note, `her bark is heard after a suspension, but got ${left / note} notes`);

  // Whatever is touched next brings the sound back, with its own note and nothing saved up.
  async function expectBack(how, notes, steps) {
    const heard = await energyOf(steps) / note;
    assert.equal(Math.round(heard), notes, `${how} brought back ${heard} notes`);
  }

  await suspend();
  await expectBack("a click on nothing", 0, () => tab.click("h1"));
  await suspend();
  await expectBack("a move's button", 1, () => tab.click(`[aria-label="Step right"]`));

  await mute(tab);
  await suspend();
  await tab.press("ArrowRight");
  await tab.click("h1");
  await moveMade();
  assert.equal(await tab.evaluate("audio.state"), "suspended", "it stays off while it's muted");
  await expectBack("unmuting", 0, () => mute(tab));

  // Her bark at this bow comes while the sound is off, and mustn't come out late.
  await tab.evaluate(`addEventListener("keydown", () => audio.suspend(), { once: true })`);
  await tab.press("ArrowDown");
  await moveMade();
  assert(await energyOf(() => tab.click("h1")) < 2 * note, "a bark that was missed isn't saved up");

  await giveUp(tab);
  await suspend();
  await tab.press("ArrowRight");
  await tab.waitFor(`audio.state == "running"`);
});
