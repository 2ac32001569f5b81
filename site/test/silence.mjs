#!/usr/bin/env node
// Listens to the built page, to hear that it's silent when it should be, and only then.
import assert from "node:assert/strict";
import { test } from "node:test";
import { launchForScript } from "./support/chromium.mjs";
import { openPhotograph } from "./support/downloads.mjs";
import { assertPlays, assertSilent, devices, record, wireless } from "./support/listening.mjs";

const browser = await launchForScript();

for (const [name, device] of devices) {
  test(`Pause and Mute stop the sound at once, echo and all, on ${name}`, async () => {
    for (const [stop, goOn, counts] of [["Pause", "Carry on", [6, 3]], ["Mute", "Mute", [5, 4]]]) {
      const steps = ["Skip to Obsession", 1000, stop, 700, goOn, 1400];
      const [recording, , stopped, resumed, end] = await record(browser, device, ...steps);
      const unheard = stopped + recording.latency;
      assert.ok(recording.peak(unheard - 50, unheard) > 0.1);
      assertSilent(recording, unheard + 80, resumed + recording.latency);
      assertPlays(recording, resumed, end, counts[device === wireless ? 1 : 0]);
    }
  });
}

test("the picture waits for a speaker that's slow to wake, so that no note is lost", async () => {
  const device = { ...wireless, wakingTime: 600 };
  const [recording, skip, end] = await record(browser, device, "Skip to Obsession", 2200);
  assertPlays(recording, skip, end, 4);
});

test("if the speaker never wakes, the morning soon goes on in silence", async () => {
  const [recording, skip, end] = await record(browser, { wakingTime: 1e9 }, "Skip to Obsession", 2800);
  assertSilent(recording, 0, end);
  assert.equal(recording.touches(skip, end).length, 5);
});

// This runs in the page. It takes Web Audio away, and keeps any error in `errors`.
function removeAudio() {
  delete window.AudioContext;
  window.errors = [];
  console.error = (error) => errors.push(`${error}`);
  for (const kind of ["error", "unhandledrejection"]) addEventListener(kind, () => errors.push(kind));
}

test("in a browser with no AudioContext, the same morning plays in silence", async () => {
  const tab = await browser.open("/?morning=7", [removeAudio]);
  await tab.click("Start the march");
  await tab.until(() => document.querySelectorAll(".note").length >= 3);
  await openPhotograph(tab);
  const { words, errors } = await tab.run(() => ({ words: document.body.innerText, errors }));
  assert.match(words, /It took 89 prods of the tongue and 3 mishaps/);
  assert.doesNotMatch(words, /Something went wrong/);
  assert.deepEqual(errors, []);
  await tab.close();
});

// This runs in the page. `peak()` gives the loudest of the latest samples to reach the speaker.
function addMeter() {
  const connect = AudioNode.prototype.connect;
  let meter;
  AudioNode.prototype.connect = function (to) {
    if (to instanceof AudioDestinationNode) {
      connect.call(this, (meter ??= new AnalyserNode(this.context, { fftSize: 32768 })));
    }
    return connect.call(this, to);
  };
  window.peak = () => {
    const samples = new Float32Array(32768);
    meter?.getFloatTimeDomainData(samples);
    return Math.max(...samples);
  };
}

// The studio has no sound card, and doesn't need a click. So this test has a real AudioContext, on
// the real clock, and asks nothing about timing.
test("a click wakes the real speaker, and Pause and Mute silence it", async () => {
  const tab = await browser.open("/?morning=7", [addMeter]);
  for (const [start, stop] of [["Start the march", "Pause"], ["Carry on", "Mute"]]) {
    await tab.click(start);
    await tab.until(() => peak() > 0.1);
    await tab.click(stop);
    await tab.until(() => peak() < 0.001);
  }

  assert.match(await tab.run(() => document.querySelector(".gauge").textContent), /of lean/);
  await tab.close();
});
