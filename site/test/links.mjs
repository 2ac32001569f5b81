#!/usr/bin/env node
// Tries the built page's address against a real browser's history and clipboard.
import assert from "node:assert/strict";
import { test } from "node:test";
import { setTimeout as sleep } from "node:timers/promises";
import { launchForScript } from "./support/chromium.mjs";

const browser = await launchForScript();

// The address, the steps in the history, and the marks on the chapters' bar.
function look(tab) {
  return tab.run(() => ({
    search: location.search,
    steps: history.length,
    marks: document.querySelectorAll(".marks *").length,
  }));
}

test("if the browser won't copy, the link is shown, and nothing says that it was copied", async () => {
  const refusals = [
    () => (navigator.clipboard.writeText = () => Promise.reject(new DOMException("", "NotAllowedError"))),
    () => delete Navigator.prototype.clipboard,
  ];

  for (const refuse of refusals) {
    const tab = await browser.open("/?morning=7", [refuse]);
    await tab.run(() => (document.execCommand = () => false));
    await tab.click("Copy link");
    await tab.until(() => document.querySelector("dialog textarea:focus") !== null);
    const { selected, origin, words } = await tab.run(() => {
      const { value, selectionStart, selectionEnd } = document.activeElement;
      const selected = value.slice(selectionStart, selectionEnd);
      return { selected, origin: location.origin, words: document.body.innerText };
    });

    assert.equal(selected, `${origin}/?morning=7`);
    assert.doesNotMatch(words, /copied/i);
    assert.match(words, /Start the march/);
    assert.equal(await tab.run(() => document.querySelector(".keeping > :nth-child(2)").ariaDisabled), "true");
    await tab.close();
  }
});

for (const query of ["?morning=7&fbclid=abc&meddling=2w", "?meddling=2w&morning=7#top"]) {
  test(`${query} stays as it came until the start, and is then tidied in place`, async () => {
    const tab = await browser.open(`/${query}`);
    const address = () => tab.run(() => location.search + location.hash);
    await sleep(1000);
    const { steps, marks } = await look(tab);
    assert.deepEqual([await address(), marks], [query, 1]);
    const words = await tab.run(() => document.body.innerText);
    assert.match(words, /March no\. 7,/);
    assert.match(words, /Picture day\. Line up by height, and leave that tooth alone\./);

    await tab.click("Start the march");
    await sleep(1000);
    assert.deepEqual([await address(), (await look(tab)).steps], ["?morning=7&meddling=2w", steps]);
    await tab.close();
  });
}

// Chromium ignores any more than 200 changes of address in ten seconds.
test("the address keeps up with a flurry of presses, and Back finds the last of them", async () => {
  const tab = await browser.open("/?morning=7");
  const flurry = () =>
    tab.run(async () => {
      const teeth = document.querySelectorAll(".teeth button");
      for (let i = 0; i < 300; i++) {
        teeth[i % 11].click();
        await new Promise((done) => setTimeout(done, 10));
      }
      teeth[11].click();
    });

  const before = await look(tab);
  await flurry();
  await sleep(1000);
  const after = await look(tab);
  assert.match(after.search, /^\?morning=7&meddling=2.*l[B-Z]?$/);
  assert.equal(after.steps, before.steps);

  await tab.click("Leave it alone");
  await flurry();
  await tab.click("New morning");
  await tab.until(() => !location.search.includes("meddling"));
  assert.equal((await look(tab)).steps, before.steps + 2);
  await tab.run(() => history.back());
  await tab.until(() => document.querySelector(".play").textContent === "Start the march");
  assert.match((await look(tab)).search, /^\?morning=7&meddling=2.*l[B-Z]?$/);
  await tab.close();
});

test("Take it back adds no step to the history, and nor does the press that takes its place", async () => {
  const tab = await browser.open("/?morning=7&meddling=2w257z");
  const { steps } = await look(tab);
  for (const [label, search, marks] of [
    ["Take it back", "?morning=7&meddling=2w", 1],
    ["Take it back", "?morning=7", 0],
    ["Sneeze", "?morning=7&meddling=2x", 1],
  ]) {
    await tab.click(label);
    await sleep(1000);
    assert.deepEqual(await look(tab), { search, steps, marks });
  }

  await tab.click("New morning");
  await tab.until(() => !location.search.includes("meddling"));
  assert.equal((await look(tab)).steps, steps + 1);
  await tab.close();
});

test("bringing back what a stray press dropped adds no step to the history", async () => {
  const tab = await browser.open("/?morning=7&meddling=2w98aC160lz");
  const { steps } = await look(tab);
  await tab.click("Sprinkle do");
  await tab.until(() => location.search === "?morning=7&meddling=2d");
  await tab.click("Take it back");
  await tab.until(() => location.search === "?morning=7&meddling=2w98aC160lz");
  assert.equal((await look(tab)).steps, steps);
  await tab.close();
});

test("the address keeps up as the marks of a busy morning are all taken back", async () => {
  const tab = await browser.open(`/?morning=7&meddling=2aZ${"1lZ".repeat(460)}`);
  const press = (times) =>
    tab.run(async (times) => {
      for (let i = 0; i < times; i++) {
        document.querySelector(".undo").click();
        await new Promise((done) => setTimeout(done, 0));
      }
    }, times);

  const { steps, marks } = await look(tab);
  assert.equal(marks, 461);
  await press(458);
  await sleep(1000);
  assert.deepEqual(await look(tab), { search: "?morning=7&meddling=2aZ1lZ1lZ", steps, marks: 3 });
  await press(3);
  await sleep(1000);
  assert.deepEqual(await look(tab), { search: "?morning=7", steps, marks: 0 });
  await tab.close();
});
