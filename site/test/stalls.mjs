#!/usr/bin/env node
// Holds up the built page's frames, and listens for its sound to rejoin its picture.
import { test } from "node:test";
import { launchForScript } from "./support/chromium.mjs";
import { assertPlays, record } from "./support/listening.mjs";

const browser = await launchForScript();

// The shortest of these is covered by the sound that was sent ahead, and the longest leaves a hole.
for (const stall of [320, 336, 352, 368, 384, 1024]) {
  test(`the sound is back in time with the picture after the page has stalled for ${stall} ms`, async () => {
    const [recording, , end] = await record(browser, {}, "Skip to Obsession", 1000, { stall }, 1300);
    assertPlays(recording, end - 896, end, 4);
  });
}
