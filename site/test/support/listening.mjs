// Records the built page, and checks what was heard.
import assert from "node:assert/strict";
import { Recording } from "./recording.mjs";
import { openInStudio } from "./studio.mjs";

export const gMajor = 67; // The key of morning 7.
const silence = 0.001;
export const wireless = { latency: 300, rate: 44100 };
export const devices = [["speakers", {}], ["wireless headphones", wireless]];

// Each of `steps` is a button's label, a time to watch for, a `{ stall }` or code to run in the
// page. Returns the recording, followed by the time of each click and of the end.
export async function record(browser, device, ...steps) {
  const tab = await openInStudio(browser, "/?morning=7", device);
  const watch = (time) => tab.run((time) => studio.watch(time), time);
  const times = [];
  await watch(64);
  for (const step of steps) {
    if (typeof step === "number") await watch(step);
    if (step.stall) await tab.run((time) => studio.stall(time), step.stall);
    if (typeof step === "function") await tab.run(step);
    if (typeof step === "string") {
      times.push(await watch(0));
      await tab.click(step);
    }
  }

  times.push(await watch(0));
  const recording = new Recording(await tab.run(() => studio.finish()));
  await tab.close();
  return [recording, ...times];
}

// A frame lasts 32 ms, so a sound that's on time can come that long before its picture does.
export function assertOnTime(lag, what) {
  assert.ok(-48 <= lag && lag <= 20, `${what} is ${lag} ms late`);
}

// There are `count` touches in this stretch, and each is heard in full, in tune and on time.
export function assertPlays(recording, from, to, count, keynote = gMajor) {
  const touches = recording.touches(from, to - 128);
  for (const touch of touches) {
    const { level, cents, lag } = recording.listenFor(recording.noteOf(touch), keynote);
    const what = `the ${touch.timbre} note on tooth ${touch.tooth} at ${touch.time} ms`;
    assert.ok(level > (touch.timbre === "prim" ? 0.06 : 0.12), `${what} has a level of ${level}`);
    assert.ok(Math.abs(cents) <= 10, `${what} is ${cents} cents from what the picture shows`);
    assertOnTime(lag, what);
  }

  assert.equal(touches.length, count);
}

export function assertSilent(recording, from, to) {
  assert.ok(from < to);
  const peak = recording.peak(from, to);
  assert.ok(peak < silence, `there's sound at a level of ${peak}, from ${from} to ${to} ms`);
}
