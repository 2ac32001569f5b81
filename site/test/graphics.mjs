#!/usr/bin/env node
// Restarts the browser's graphics, which empties every canvas, and looks for the pictures to return.
import assert from "node:assert/strict";
import { createHash } from "node:crypto";
import { test } from "node:test";
import { setTimeout as sleep } from "node:timers/promises";
import { launch } from "./support/chromium.mjs";
import { catchDownloads, downloaded, openPhotograph } from "./support/downloads.mjs";
import { addStaveClock } from "./support/stave.mjs";

// Each test has a browser of its own, since Chromium gives up on graphics that keep crashing.
async function openMorning(context) {
  const browser = await launch();
  context.after(() => browser.close());
  const tab = await browser.open("/?morning=7", [catchDownloads, addStaveClock]);
  await settle(tab);

  async function loseGraphics() {
    await tab.run(() => {
      window.isRestored = false;
      document.querySelector("#model").addEventListener("contextrestored", () => (isRestored = true));
    });
    await browser.crashGraphics();
  }

  async function recover() {
    await tab.until(() => isRestored);
    await sleep(1000);
  }

  return { tab, loseGraphics, recover };
}

function settle(tab) {
  return tab.run(async () => {
    for (let i = 0; i < 5; i++) await new Promise(requestAnimationFrame);
  });
}

// A digest of each of the page's canvases.
async function pictures(tab) {
  await settle(tab);
  const urls = await tab.run(() => [...document.querySelectorAll("canvas")].map((it) => it.toDataURL()));
  return urls.map((url) => createHash("sha256").update(url).digest("base64"));
}

async function savePhotograph(tab) {
  await tab.run(() => void downloads.splice(0));
  await tab.click("Save the photograph");
  await tab.until(() => downloads.length > 0);
  return downloaded(tab);
}

test("with the photograph open, all four pictures return, and it saves as it did", async (context) => {
  const { tab, loseGraphics, recover } = await openMorning(context);
  await openPhotograph(tab);
  const before = { pictures: await pictures(tab), saved: await savePhotograph(tab) };
  assert.equal(before.pictures.length, 4);
  await loseGraphics();
  await recover();
  assert.deepEqual({ pictures: await pictures(tab), saved: await savePhotograph(tab) }, before);
});

// Whatever canvases the page has are compared, so this covers one that's added later too.
for (const [moment, labels, sign] of [
  ["on the opening screen", [], ".play"],
  ["while paused in a mishap", ["Skip to Apple", "Pause"], ".play"],
  ["while paused with the print on the desk", ["Skip to Triumph", "Pause"], ".print"],
]) {
  test(`${moment}, every picture returns, and nothing else changes`, async (context) => {
    const { tab, loseGraphics, recover } = await openMorning(context);
    for (const label of labels) {
      if (label === "Pause") await tab.until(`() => document.querySelector("${sign}") !== null`);
      await tab.click(label);
    }

    const look = async () => [await pictures(tab), await tab.run(() => document.body.innerHTML)];
    const before = await look();
    await loseGraphics();
    await recover();
    assert.deepEqual(await look(), before);
  });
}

test("in mid-march, no note is played on a blank model, and the march then goes on", async (context) => {
  const { tab, loseGraphics, recover } = await openMorning(context);
  await tab.click("Start the march");
  await tab.until(() => document.querySelector(".note") !== null);
  await tab.run(() => {
    window.places = [];
    for (const event of ["contextlost", "contextrestored"]) {
      document.querySelector("#model").addEventListener(event, () => places.push(placeInMorning()));
    }
  });

  await loseGraphics();
  await recover();
  const [lost, restored] = await tab.run(() => places);
  assert.equal(restored, lost);
  await tab.until(() => placeInMorning() > places[1]);
  const isPainted = await tab.run(() =>
    [...document.querySelectorAll("canvas")].map((it) => {
      const middle = it.getContext("2d").getImageData(0, it.height / 2, it.width, 1);
      return middle.data.includes(255);
    }),
  );
  assert.deepEqual(isPainted, [true, true]);
});

// These run in the page, just before the press.
const troubles = {
  "the graphics are still down": () => {},
  "nothing can be painted": () => {
    for (const name of ["fill", "stroke", "fillText"]) CanvasRenderingContext2D.prototype[name] = () => {};
  },
  "no picture can be encoded": () => void (HTMLCanvasElement.prototype.toBlob = (done) => done(null)),
  "the picture can't be read": () => void (Blob.prototype.arrayBuffer = () => Promise.reject(new Error())),
  "the next morning starts first": () => {
    const { toBlob } = HTMLCanvasElement.prototype;
    HTMLCanvasElement.prototype.toBlob = function (done, type) {
      toBlob.call(this, (blob) => setTimeout(done, 500, blob), type);
      setTimeout(() => document.querySelector("dialog .primary").click());
    };
  },
};

for (const [trouble, bringOn] of Object.entries(troubles)) {
  test(`if ${trouble}, the right photograph is saved, or the page says that it wasn't`, async (context) => {
    const { tab, loseGraphics } = await openMorning(context);
    await openPhotograph(tab);
    const right = await savePhotograph(tab);
    await tab.run(() => {
      downloads.splice(0);
      window.hasApologized = () => document.body.innerText.includes("The photograph couldn’t be saved.");
      window.save = () => document.querySelector(".choices button").click();
      document.querySelector("dialog canvas").addEventListener("contextlost", save);
    });

    await tab.run(bringOn);
    await (trouble === "the graphics are still down" ? loseGraphics() : tab.run(() => save()));
    await tab.until(() => downloads.length > 0 || hasApologized());
    assert.deepEqual(await downloaded(tab), (await tab.run(() => hasApologized())) ? [] : right);
  });
}
