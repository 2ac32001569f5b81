// Helpers for the scripts that save a file.
import assert from "node:assert/strict";

// This runs in the page. It keeps each download there.
export function catchDownloads() {
  const blobs = new Map();
  const makeUrl = URL.createObjectURL;
  URL.createObjectURL = (blob) => {
    const url = makeUrl(blob);
    blobs.set(url, blob);
    return url;
  };
  window.downloads = [];
  HTMLAnchorElement.prototype.click = function () {
    downloads.push({ name: this.download, blob: blobs.get(this.href) });
  };
}

export async function openPhotograph(tab) {
  await tab.click("Skip to Triumph");
  await tab.until(() => document.querySelector(".print") !== null);
  await tab.run(() => document.querySelector(".print").click());
  await tab.until(() => document.querySelector("dialog[open]") !== null);
}

// Each download's name and SHA-256, in the order that they came.
export function downloaded(tab) {
  return tab.run(() =>
    Promise.all(
      downloads.map(async ({ name, blob }) => {
        const digest = await crypto.subtle.digest("SHA-256", await blob.arrayBuffer());
        return { name, digest: btoa(String.fromCharCode(...new Uint8Array(digest))) };
      }),
    ),
  );
}

export const isSaving = () => document.body.innerText.includes("Saving the march…");

// Opens a tab, presses these buttons and saves the march, with nothing else under way. Two marches
// are the same if this gives the same for both.
export async function saveMarchAlone(browser, address, ...labels) {
  const tab = await browser.open(address, [catchDownloads]);
  for (const label of labels) await tab.click(label);
  await openPhotograph(tab);
  await tab.click("Save the march");
  await tab.until(isSaving);
  await tab.until(`() => !(${isSaving})()`);
  const files = await downloaded(tab);
  await tab.close();
  assert.equal(files.length, 1);
  return files[0];
}
