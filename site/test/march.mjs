#!/usr/bin/env node
// Saves the march from the built page, and listens to the file.
import assert from "node:assert/strict";
import { test } from "node:test";
import { launchForScript } from "./support/chromium.mjs";
import { catchDownloads, isSaving, openPhotograph, saveMarchAlone } from "./support/downloads.mjs";
import { assertOnTime, gMajor, record } from "./support/listening.mjs";
import { Sound } from "./support/sound.mjs";
import { addStaveClock } from "./support/stave.mjs";

const browser = await launchForScript();
const stepMs = 192;

async function readDownload(tab) {
  await tab.until(() => downloads.length > 0);
  const { name, size } = await tab.run(() => ({ name: downloads[0].name, size: downloads[0].blob.size }));
  const pieces = [];
  for (let at = 0; at < size; at += 1e6) {
    const url = await tab.run(async (at) => {
      const reader = new FileReader();
      reader.readAsDataURL(downloads[0].blob.slice(at, at + 1e6));
      await new Promise((done) => (reader.onload = done));
      return reader.result;
    }, at);
    pieces.push(Buffer.from(url.split(",")[1], "base64"));
  }

  const file = Buffer.concat(pieces);
  const [channels, rate, bits] = [file.readUInt16LE(22), file.readUInt32LE(24), file.readUInt16LE(34)];
  assert.deepEqual([channels, bits, file.readUInt32LE(40)], [2, 16, size - 44]);
  const levels = new Int16Array(new Uint8Array(file.subarray(44)).buffer);
  assert.ok(levels.every((level) => Math.abs(level) < 32767), "it clips");
  const mono = new Float32Array(levels.length / 2).map((_, i) => (levels[2 * i] + levels[2 * i + 1]) / 65534);
  return { name, seconds: mono.length / rate, sound: new Sound(mono, rate) };
}

// Finds the note of one of morning 7's touches. `cents` is what it should be bent by.
function assertNote(sound, step, tooth, timbre, cents = 0) {
  const heard = sound.listenFor({ time: step * stepMs, tooth, timbre, cents }, gMajor);
  assert.ok(heard.level > 0.06 && Math.abs(heard.cents) <= 10, `step ${step}: ${JSON.stringify(heard)}`);
  assertOnTime(heard.lag, `step ${step}`);
}

test("the file has the whole meddled morning, though it was muted and skipped", async () => {
  const tab = await browser.open("/?morning=7", [catchDownloads, addStaveClock]);
  await tab.click("Sprinkle high re");
  await tab.click("Mute");
  await openPhotograph(tab);
  await tab.click("Save the march");
  await tab.until(isSaving);
  const place = await tab.run(() => placeInMorning());
  const { name, seconds, sound } = await readDownload(tab);

  assert.equal(name, "picture-day-7.wav");
  assert.equal(seconds, 89.704);
  assertNote(sound, 12, 11, "prim");
  assertNote(sound, 306, 5, "sour", 3 * 28); // It leans by 28 degrees just after this touch.
  assertNote(sound, 360, 5, "whistle");
  assert.ok(Math.abs(sound.firstHeard(60960, 0.45) - 61056) < 10, "the pop is out of time");
  assert.ok(Math.abs(sound.firstHeard(63200, 0.15) - 63360) < 5, "the shutter is out of time");
  assert.ok(sound.peak(89604, 89704) < 0.001, "the echo is cut off");

  // The triumph has waited, and can still be meddled with.
  assert.equal(await tab.run(() => placeInMorning()), place);
  await tab.until(`() => !(${isSaving})()`);
  await tab.click("Close");
  await tab.click("Sprinkle low sol");
  await tab.until(() => document.querySelector(".teeth .touched")?.ariaLabel === "Sprinkle low sol");
  await tab.close();
});

test("the file is of the morning at the press, and has the samples that the speaker plays", async () => {
  const tab = await browser.open("/?morning=7", [catchDownloads]);
  await openPhotograph(tab);
  await tab.click("Save the march");
  await tab.click("Next, please!");
  await tab.click("Apple");
  const { name, sound } = await readDownload(tab);
  await tab.close();
  assert.equal(name, "picture-day-7.wav");
  assertNote(sound, 12, 3, "prim");

  const [live] = await record(browser, {}, "Start the march", 4300);
  const start = live.firstHeard(0) - sound.firstHeard(0);
  const [played, saved] = [live.between(start, start + 4000), sound.between(0, 4000)];
  assert.ok(saved.every((sample, i) => Math.abs(sample - played[i]) < 0.001));
});

test("after Take it back, the file has the sound of the link that's left", async () => {
  const undone = await saveMarchAlone(browser, "/?morning=7&meddling=2l258z", "Take it back");
  assert.deepEqual(undone, await saveMarchAlone(browser, "/?morning=7&meddling=2l"));
});

// This runs in the page. It breaks one of the browser's classes, until `mend()` is called.
function breakPart(name) {
  const working = window[name];
  window.mend = () => (window[name] = working);
  window[name] = function () { throw new DOMException("It's broken.", "NotSupportedError"); };
}

for (const broken of ["Worker", "OfflineAudioContext"]) {
  test(`with no ${broken} the page says that it failed, and can try again`, async () => {
    const tab = await browser.open("/?morning=7", [catchDownloads, [breakPart, broken]]);
    await openPhotograph(tab);
    await tab.click("Save the march");
    await tab.until(() => document.body.innerText.includes("The march couldn’t be saved."));
    assert.equal(await tab.run(() => downloads.length), 0);
    await tab.run(() => void mend());
    await tab.click("Save the march");
    await tab.until(() => downloads.length === 1);
    await tab.close();
  });
}
