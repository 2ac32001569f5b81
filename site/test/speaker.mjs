#!/usr/bin/env node
// Listens to the built page, through Chromium's own Web Audio, and compares that with its picture.
import assert from "node:assert/strict";
import { test } from "node:test";
import { launchForScript } from "./support/chromium.mjs";
import { assertOnTime, assertPlays, assertSilent, devices, record, wireless } from "./support/listening.mjs";

const browser = await launchForScript();
const fMajor = 65; // The key of the studio's new morning.

test("the page is silent until it's started, and then plays each touch", async () => {
  const [recording, start, end] = await record(browser, {}, 300, "Start the march", 5000);
  assertSilent(recording, 0, start);
  assert.ok(recording.firstHeard(start) < start + 150, "the school bell is late");
  assertPlays(recording, start, end, 9);
});

for (const [name, device] of devices) {
  test(`the first note after a slow skip is whole and on time, on ${name}`, async () => {
    for (const holdUp of [() => studio.stall(160), () => studio.frame(160)]) {
      const steps = ["Skip to Triumph", 500, "Skip to Obsession", holdUp, 1600];
      const [recording, , skip, end] = await record(browser, device, ...steps);
      assertPlays(recording, skip, end, device === wireless ? 4 : 5);
    }
  });

  test(`after a pause in the fall, the shutter is heard with the flash, on ${name}`, async () => {
    const steps = ["Skip to Countdown", 4400, "Pause", 400, "Carry on", 5000];
    const [recording, skip, pause, resume, end] = await record(browser, device, ...steps);
    assertPlays(recording, skip, pause, 8);
    const flash = recording.frames.find((frame) => frame.isFlashing).time;
    assertOnTime(recording.firstHeard(flash - 130, 0.15) - flash, "the shutter");
    assertPlays(recording, resume, end, device === wireless ? 3 : 5);
    assert.equal(recording.touches(resume, end)[0].timbre, "whistle");
  });
}

test("a new morning is heard in its own key", async () => {
  const [recording, , change, end] = await record(browser, {}, "Skip to Obsession", 500, "New morning", 4000);
  assertPlays(recording, change, end, 5, fMajor);
});
