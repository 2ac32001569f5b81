#!/usr/bin/env node
// Presses Save the march while it's already working, and sees which files come.
import assert from "node:assert/strict";
import { test } from "node:test";
import { catchDownloads, downloaded, openPhotograph } from "./support/downloads.mjs";
import { browser } from "./support/listening.mjs";

const isSaving = () => document.body.innerText.includes("Saving the march…");

// This runs in the page. Each save waits at its echo until it's let through or made to fail, so that
// the presses overlap it however fast the machine is.
function holdSaves() {
  const { startRendering } = OfflineAudioContext.prototype;
  window.held = [];
  OfflineAudioContext.prototype.startRendering = async function () {
    await new Promise((pass, fail) => held.push({ pass, fail }));
    return startRendering.call(this);
  };
}

async function open(query) {
  const tab = await browser.open(`/?${query}`, catchDownloads);
  await tab.run(holdSaves);
  await openPhotograph(tab);
  return tab;
}

// Lets every save through, and returns the files once the page has stopped working.
async function finish(tab) {
  await tab.until(() => {
    for (const save of held.splice(0)) save.pass();
    return !document.body.textContent.includes("Saving the march…");
  });
  const files = await downloaded(tab);
  await tab.close();
  return files;
}

async function savedAlone(query) {
  const tab = await open(query);
  await tab.click("Save the march");
  await tab.until(isSaving);
  return finish(tab);
}

test("a save after Take it back gives a second file, and a press for the same march adds none", async () => {
  const tab = await open("morning=7&meddling=2w400a");
  for (const label of ["Save the march", "Save the march", "Close", "Take it back"]) await tab.click(label);
  await openPhotograph(tab);
  await tab.click("Save the march");
  const files = await finish(tab);
  assert.equal(files.length, 2);
  assert.notEqual(files[0].digest, files[1].digest);
  const alone = [await savedAlone("morning=7&meddling=2w400a"), await savedAlone("morning=7&meddling=2w")];
  assert.deepEqual(files, alone.flat());
});
