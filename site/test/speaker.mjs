#!/usr/bin/env node
// Listens to the built page, through Chromium's own Web Audio, and compares that with its picture.
import assert from "node:assert/strict";
import { after, test } from "node:test";
import { launch } from "./support/chromium.mjs";
import { Recording } from "./support/recording.mjs";
import { buildStudio } from "./support/studio.mjs";

const browser = await launch(process.env.SITE);
after(() => browser.close());

const gMajor = 67; // The key of morning 7.
const fMajor = 65; // The key of the studio's new morning.
const silence = 0.001;
const wireless = { latency: 300, rate: 44100 };

// Each of `steps` is a button's label, a time to watch for, or code to run in the page. Returns the
// recording, followed by the time of each click and of the end.
async function record(device, ...steps) {
  const tab = await browser.open("/?morning=7", buildStudio, device);
  const watch = (time) => tab.run((time) => studio.watch(time), time);
  const times = [];
  await watch(64);
  for (const step of steps) {
    if (typeof step === "number") await watch(step);
    if (typeof step === "function") await tab.run(step);
    if (typeof step === "string") {
      times.push(await watch(0));
      await tab.click(step);
    }
  }

  times.push(await watch(0));
  const recording = new Recording(await tab.run(() => studio.finish()));
  await tab.close();
  return [recording, ...times];
}

// A frame lasts 32 ms, so a sound that's on time can come that long before its picture does.
function assertOnTime(lag, what) {
  assert.ok(-48 <= lag && lag <= 20, `${what} is ${lag} ms late`);
}

// There are `count` touches in this stretch, and each is heard in full, in tune and on time.
function assertPlays(recording, from, to, count, keynote = gMajor) {
  const touches = recording.touches(from, to - 128);
  for (const touch of touches) {
    const { level, cents, lag } = recording.listenFor(touch, keynote);
    const what = `the ${touch.timbre} note on tooth ${touch.tooth} at ${touch.time} ms`;
    assert.ok(level > (touch.timbre === "prim" ? 0.06 : 0.12), `${what} has a level of ${level}`);
    assert.ok(Math.abs(cents) <= 10, `${what} is ${cents} cents from what the picture shows`);
    assertOnTime(lag, what);
  }

  assert.equal(touches.length, count);
}

function assertSilent(recording, from, to) {
  assert.ok(from < to);
  const peak = recording.peak(from, to);
  assert.ok(peak < silence, `there's sound at a level of ${peak}, from ${from} to ${to} ms`);
}

test("the page is silent until it's started, and then plays each touch", async () => {
  const [recording, start, end] = await record({}, 300, "Start the march", 5000);
  assertSilent(recording, 0, start);
  assert.ok(recording.firstHeard(start) < start + 150, "the school bell is late");
  assertPlays(recording, start, end, 9);
});

for (const [name, device] of [["speakers", {}], ["wireless headphones", wireless]]) {
  test(`the first note after a slow skip is whole and on time, on ${name}`, async () => {
    for (const holdUp of [() => studio.stall(160), () => studio.frame(160)]) {
      const steps = ["Skip to Triumph", 500, "Skip to Obsession", holdUp, 1600];
      const [recording, , skip, end] = await record(device, ...steps);
      assertPlays(recording, skip, end, device === wireless ? 4 : 5);
    }
  });

  test(`after a pause in the fall, the shutter is heard with the flash, on ${name}`, async () => {
    const steps = ["Skip to Countdown", 4400, "Pause", 400, "Carry on", 5000];
    const [recording, skip, pause, resume, end] = await record(device, ...steps);
    assertPlays(recording, skip, pause, 8);
    const flash = recording.frames.find((frame) => frame.isFlashing).time;
    assertOnTime(recording.firstHeard(flash - 130, 0.15) - flash, "the shutter");
    assertPlays(recording, resume, end, device === wireless ? 3 : 5);
    assert.equal(recording.touches(resume, end)[0].timbre, "whistle");
  });
}

test("a new morning is heard in its own key", async () => {
  const [recording, , change, end] = await record({}, "Skip to Obsession", 500, "New morning", 4000);
  assertPlays(recording, change, end, 5, fMajor);
});

// The studio has no sound card, and doesn't need a click. So this test has a real AudioContext, on
// the real clock, and asks nothing about timing.
test("a click wakes the real speaker, and Pause and Mute silence it", async () => {
  const tab = await browser.open("/?morning=7", () => {
    const connect = AudioNode.prototype.connect;
    let meter;
    AudioNode.prototype.connect = function (to) {
      if (to instanceof AudioDestinationNode) {
        connect.call(this, (meter ??= new AnalyserNode(this.context, { fftSize: 32768 })));
      }
      return connect.call(this, to);
    };
    window.peak = () => {
      const samples = new Float32Array(32768);
      meter?.getFloatTimeDomainData(samples);
      return Math.max(...samples);
    };
  });

  for (const [start, stop] of [["Start the march", "Pause"], ["Carry on", "Mute"]]) {
    await tab.click(start);
    await tab.until(() => peak() > 0.1);
    await tab.click(stop);
    await tab.until(() => peak() < 0.001);
  }

  assert.match(await tab.run(() => document.querySelector(".gauge").textContent), /of lean/);
  await tab.close();
});
