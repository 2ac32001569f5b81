#!/usr/bin/env node
// Plays the built page on devices that are slow to paint, and looks for each note's touch.
import assert from "node:assert/strict";
import { test } from "node:test";
import { launchForScript } from "./support/chromium.mjs";
import { openInStudio } from "./support/studio.mjs";

const browser = await launchForScript();
const laptop = [1440, 900, 2];

// Presses a button, and watches until something matches `ending`.
async function watch(tab, label, ending) {
  const start = await tab.run(() => studio.watch(600));
  await tab.click(label);
  await tab.run(async (ending) => {
    while (!document.querySelector(ending)) await studio.frame();
  }, ending);
  return { start, ...(await tab.run(() => ({ frames: studio.frames, sounds: studio.sounds }))) };
}

// The notes, by number, that were written on the stave after `from` with no frame of their touch.
function unseenNotes(frames, from) {
  const first = frames.findLast((frame) => frame.time <= from).noteCount + 1;
  const notes = Array.from({ length: frames.at(-1).noteCount - first + 1 }, (_, i) => first + i);
  assert.ok(notes.length > 0);
  return notes.filter((note) => !frames.some((it) => it.noteCount === note && it.tooth >= 0));
}

// The times after `from` at which a step's sound doesn't begin just as the last one's ends.
function gaps(sounds, from) {
  assert.ok(sounds.at(-1).from > from);
  const isApart = (sound, i) => i > 0 && Math.abs(sound.from - sounds[i - 1].to) > 0.01;
  return sounds.filter(isApart).map((sound) => sound.from).filter((time) => time > from);
}

test("with no graphics card, each note of the obsession is seen, and the sound has no gap", async () => {
  const tab = await openInStudio(browser, "/?morning=7", { slowness: 1 }, laptop);
  const { start, frames, sounds } = await watch(tab, "Skip to Obsession", ".teeth .gone");
  await tab.close();
  const from = start + 1000;
  assert.deepEqual({ unseen: unseenNotes(frames, from), gaps: gaps(sounds, from) }, { unseen: [], gaps: [] });
});

// Plays the fastest morning from one of its chapters until the march has returned.
async function playFrom(chapter, slowness, screen) {
  const tab = await openInStudio(browser, "/?morning=22", { slowness, seconds: 45 }, screen);
  const label = await tab.run((i) => document.querySelectorAll(".chapters button")[i].ariaLabel, chapter);
  const seen = await watch(tab, label, ".note.whistle ~ .note.whistle");
  const outcome = await tab.run(() => ({
    notes: [...document.querySelectorAll(".note")].map((note) => note.outerHTML),
    photograph: document.querySelector(".print canvas").toDataURL(),
  }));
  await tab.close();
  return { ...seen, ...outcome };
}

// From the last mishap on, the camera makes every move that it has. It's jolted, closes in, follows
// the fall and draws back.
const [lastMishap, triumph] = [3, 6];
const fast = 0.2;

test("a device that keeps up has a pixel of the model for each of its own, throughout", async () => {
  const { frames } = await playFrom(lastMishap, fast, laptop);
  assert.deepEqual(new Set(frames.flatMap((frame) => frame.widths)), new Set([2880]));
});

for (const [slowness, screen] of [[1, [1920, 1000, 2]], [2, laptop], [2, [1920, 1000, 1]], [2.5, [390, 664, 3]]]) {
  test(`at a slowness of ${slowness} and ${screen.join(" by ")}, the same morning is seen and heard`, async () => {
    const { start, frames, sounds, notes, photograph } = await playFrom(lastMishap, slowness, screen);
    assert.deepEqual(unseenNotes(frames, start + 1000), []);

    // The mishap has jolted the camera by then.
    assert.deepEqual(gaps(sounds, start + 5000), []);

    // The screen is the same, since Chromium's lettering goes by its density.
    const onAFastDevice = await playFrom(triumph, fast, screen);
    assert.deepEqual(notes, onAFastDevice.notes);
    assert.ok(photograph === onAFastDevice.photograph, "it's a different photograph");
  });
}
