#!/usr/bin/env node
// Restarts the browser's graphics, which empties every canvas, and looks for the pictures to return.
import assert from "node:assert/strict";
import { createHash } from "node:crypto";
import { test } from "node:test";
import { setTimeout as sleep } from "node:timers/promises";
import { launch } from "./support/chromium.mjs";
import { catchDownloads, downloaded, openPhotograph } from "./support/downloads.mjs";

// Each test has a browser of its own, since Chromium gives up on graphics that keep crashing.
async function openMorning(context) {
  const browser = await launch(process.env.SITE);
  context.after(() => browser.close());
  const tab = await browser.open("/?morning=7", catchDownloads);
  await settle(tab);

  async function loseGraphics() {
    await tab.run(() => {
      window.isRestored = false;
      document.querySelector("#model").addEventListener("contextrestored", () => (isRestored = true));
    });
    await browser.crashGraphics();
  }

  async function recover() {
    await tab.until(() => isRestored);
    await sleep(1000);
  }

  return { tab, loseGraphics, recover };
}

function settle(tab) {
  return tab.run(async () => {
    for (let i = 0; i < 5; i++) await new Promise(requestAnimationFrame);
  });
}

// A digest of each of the page's canvases.
async function pictures(tab) {
  await settle(tab);
  const urls = await tab.run(() => [...document.querySelectorAll("canvas")].map((it) => it.toDataURL()));
  return urls.map((url) => createHash("sha256").update(url).digest("base64"));
}

async function savePhotograph(tab) {
  await tab.run(() => void downloads.splice(0));
  await tab.click("Save the photograph");
  await tab.until(() => downloads.length > 0);
  return downloaded(tab);
}

test("with the photograph open, all four pictures return, and it saves as it did", async (context) => {
  const { tab, loseGraphics, recover } = await openMorning(context);
  await openPhotograph(tab);
  const before = { pictures: await pictures(tab), saved: await savePhotograph(tab) };
  assert.equal(before.pictures.length, 4);
  await loseGraphics();
  await recover();
  assert.deepEqual({ pictures: await pictures(tab), saved: await savePhotograph(tab) }, before);
});
