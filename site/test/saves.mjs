#!/usr/bin/env node
// Presses Save the march while it's already working, and sees which files come.
import assert from "node:assert/strict";
import { test } from "node:test";
import { launchForScript } from "./support/chromium.mjs";
import { catchDownloads, downloaded, isSaving, openPhotograph, saveMarchAlone } from "./support/downloads.mjs";

const browser = await launchForScript();

// This runs in the page. Each save waits at its echo until it's let through or made to fail, so that
// the presses overlap it however fast the machine is.
function holdSaves() {
  const { startRendering } = OfflineAudioContext.prototype;
  window.held = [];
  OfflineAudioContext.prototype.startRendering = async function () {
    await new Promise((pass, fail) => held.push({ pass, fail }));
    return startRendering.call(this);
  };
}

async function open(address) {
  const tab = await browser.open(address, [catchDownloads, holdSaves]);
  await openPhotograph(tab);
  return tab;
}

// Lets every save through, and returns the files once the page has stopped working.
async function finish(tab) {
  await tab.until(() => {
    for (const save of held.splice(0)) save.pass();
    return !document.body.textContent.includes("Saving the march…");
  });
  const files = await downloaded(tab);
  await tab.close();
  return files;
}

test("a save after Take it back gives a second file, and a press for the same march adds none", async () => {
  const tab = await open("/?morning=7&meddling=2w400a");
  for (const label of ["Save the march", "Save the march", "Close", "Take it back"]) await tab.click(label);
  await openPhotograph(tab);
  await tab.click("Save the march");
  assert.match(await tab.run(() => document.querySelector(".toast").innerText), /Saving the march…/);
  const files = await finish(tab);
  assert.equal(files.length, 2);
  assert.notEqual(files[0].digest, files[1].digest);
  assert.deepEqual(files[0], await saveMarchAlone(browser, "/?morning=7&meddling=2w400a"));
  assert.deepEqual(files[1], await saveMarchAlone(browser, "/?morning=7&meddling=2w"));
});

test("the button is only busy for the march on show, and a press puts its toast back on top", async () => {
  const tab = await open("/?morning=7&meddling=2w400a");
  await tab.run(() => {
    window.look = () => ({
      isBusy: document.querySelector(".choices :nth-child(2)").ariaBusy === "true",
      toast: document.querySelector(".toast")?.innerText.split("\n")[0],
    });
  });

  await tab.click("Save the march");
  assert.deepEqual(await tab.run(() => look()), { isBusy: true, toast: "Saving the march…" });
  await tab.click("Close");

  // This is all one call, since the toast only lasts three seconds.
  const reopened = await tab.run(async () => {
    const print = document.querySelector(".print");
    print.dispatchEvent(new KeyboardEvent("keydown", { key: "u", bubbles: true }));
    print.click();
    await new Promise((done) => setTimeout(done));
    return look();
  });

  assert.deepEqual(reopened, { isBusy: false, toast: "Took back the sprinkles on low sol." });
  await tab.click("Save the march");
  assert.deepEqual(await tab.run(() => look()), { isBusy: true, toast: "Saving the march…" });
  await tab.until(() => held.length > 0);
  await tab.run(() => document.querySelector(".toast button").click());
  await tab.until(() => !look().isBusy);

  // A file from before Stop would have come by the time that a later morning's does.
  await tab.run(() => held.shift().pass());
  await tab.click("Next, please!");
  await openPhotograph(tab);
  await tab.click("Save the march");
  const files = await finish(tab);
  assert.ok(files.length === 1 && files[0].name !== "picture-day-7.wav");
});

for (const isStopped of [false, true]) {
  test(`two mornings' saves ${isStopped ? "are both stopped, and a later one works" : "both come, in order"}`, async () => {
    const tab = await open("/?morning=7");
    await tab.click("Save the march");
    await tab.click("Next, please!");
    await openPhotograph(tab);
    await tab.click("Save the march");
    const next = await tab.run(() => new URLSearchParams(location.search).get("morning"));
    if (isStopped) {
      await tab.until(() => held.length > 0);
      await tab.run(() => document.querySelector(".toast button").click());
      await tab.until(`() => !(${isSaving})()`);
      await tab.run(() => held.shift().pass());
      await tab.click("Save the march");
    }

    const names = (await finish(tab)).map((file) => file.name);
    assert.deepEqual(names, (isStopped ? [next] : [7, next]).map((it) => `picture-day-${it}.wav`));
  });
}

// Each press has to end in its own file, in words that it failed, or in Stop.
test("through any presses, failures and stops, the files are those of a plain queue", async () => {
  let random = 1;
  const below = (count) => (random = (random * 48271) % 2147483647) % count;
  const tab = await open("/?morning=7");
  const [queue, files, tried] = [[], [], new Set()];

  async function endFirst(how) {
    await tab.until(() => held.length > 0);
    await tab.run((how) => held.shift()[how](new DOMException("", "NotSupportedError")), how);
    const morning = queue.shift();
    if (how === "pass") files.push(`picture-day-${morning}.wav`);
    if (how === "pass") return tab.until(`() => downloads.length >= ${files.length}`);
    await tab.until(() => document.body.innerText.includes("The march couldn’t be saved."));
    await tab.run(() => document.querySelector(".toast[data-kind=error] button").click());
    await tab.until(() => document.querySelector(".toast[data-kind=error]") === null);
  }

  for (let turn = 0; turn < 24; turn++) {
    const move = queue.length < 2 ? "press" : ["press", "pass", "fail", "stop"][below(4)];
    tried.add(move);
    if (move === "press") {
      const morning = 7 + below(3);
      await tab.run((morning) => {
        history.replaceState(null, "", `?morning=${morning}`);
        dispatchEvent(new PopStateEvent("popstate"));
      }, morning);
      await tab.until(() => document.querySelector("dialog") === null);
      await openPhotograph(tab);
      await tab.click("Save the march");
      if (queue.includes(morning)) tried.add("press again");
      else queue.push(morning);
    } else if (move === "stop") {
      await tab.run(() => {
        document.querySelector(".toast button").click();
        setTimeout(() => held.splice(0).forEach((save) => save.pass()));
      });
      queue.splice(0);
    } else {
      await endFirst(move);
    }

    await tab.until(`() => (${isSaving})() === ${queue.length > 0}`);
  }

  while (queue.length > 0) await endFirst("pass");
  assert.deepEqual((await finish(tab)).map((file) => file.name), files);
  assert.deepEqual(tried, new Set(["press", "press again", "pass", "fail", "stop"]));
});
