#!/usr/bin/env node
// The print covers the teeth as it lands. The page tests skip CSS animations, so this times it.
import assert from "node:assert/strict";
import { test } from "node:test";
import { launchForScript } from "./support/chromium.mjs";
import { openInStudio } from "./support/studio.mjs";

const browser = await launchForScript();
const fastestMorning = 22;

test("the print has been put down by the time that the melody returns", async () => {
  const tab = await openInStudio(browser, `/?morning=${fastestMorning}`);
  await tab.click("Skip to Triumph");
  const { landing, rest } = await tab.run(async () => {
    async function timeOf(selector) {
      while (!document.querySelector(selector)) await studio.frame();
      return performance.now();
    }

    const printed = await timeOf(".print");
    const style = getComputedStyle(document.querySelector(".print"));
    return {
      landing: 1000 * (parseFloat(style.animationDelay) + parseFloat(style.animationDuration)),
      rest: (await timeOf(".touched")) - printed,
    };
  });

  assert.ok(0 < landing && landing <= rest, `it lands in ${landing} ms, and the melody rests for ${rest}`);
  await tab.close();
});
