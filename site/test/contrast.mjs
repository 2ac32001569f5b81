#!/usr/bin/env node
// Looks at the built page's pixels under a high-contrast theme.
import assert from "node:assert/strict";
import { test } from "node:test";
import { launchForScript } from "./support/chromium.mjs";
import { openInStudio } from "./support/studio.mjs";

const browser = await launchForScript();

// The studio's clock holds the morning still while it's looked at.
async function openWithTheme(theme) {
  const tab = await openInStudio(browser, "/?morning=7&meddling=2w98aC160lz", {}, [1280, 640, 1]);
  const features = [
    { name: "forced-colors", value: "active" },
    { name: "prefers-color-scheme", value: theme },
    { name: "prefers-reduced-motion", value: "reduce" },
  ];
  await tab.tell("Emulation.setEmulatedMedia", { features });
  return tab;
}

// The relative luminance of each pixel in a box, as WCAG defines it.
async function luminances(tab, { x, y, width, height }) {
  const clip = { x: Math.floor(x), y: Math.floor(y), width: Math.ceil(width), height: Math.ceil(height) };
  const { data } = await tab.tell("Page.captureScreenshot", { clip: { ...clip, scale: 1 } });
  return tab.run(async (data) => {
    const picture = await createImageBitmap(new Blob([Uint8Array.from(atob(data), (it) => it.charCodeAt())]));
    const pen = new OffscreenCanvas(picture.width, picture.height).getContext("2d");
    pen.drawImage(picture, 0, 0);
    const levels = pen.getImageData(0, 0, picture.width, picture.height).data;
    const light = (i) => (levels[i] <= 10 ? levels[i] / 3295 : ((levels[i] + 14.025) / 269.025) ** 2.4);
    const luminance = (i) => 0.2126 * light(i) + 0.7152 * light(i + 1) + 0.0722 * light(i + 2);
    return Array.from({ length: levels.length / 4 }, (_, i) => luminance(4 * i));
  }, data);
}

const contrast = (a, b) => (Math.max(a, b) + 0.05) / (Math.min(a, b) + 0.05);

// The strongest contrast between how an element looks, and how it does with this attribute changed.
async function difference(tab, selector, attribute, value) {
  const { box, old } = await tab.run((selector, attribute) => {
    const element = document.querySelector(selector);
    const { x, y, width, height } = (window.subject = element).getBoundingClientRect();
    return { box: { x: x - 2, y: y - 2, width: width + 4, height: height + 4 }, old: element.getAttribute(attribute) };
  }, selector, attribute);
  const set = (value) =>
    tab.run((name, value) => {
      if (value === null) subject.removeAttribute(name);
      else subject.setAttribute(name, value);
    }, attribute, value);

  const before = await luminances(tab, box);
  await set(value);
  const after = await luminances(tab, box);
  await set(old);
  return Math.max(...before.map((it, i) => contrast(it, after[i])));
}

const againstWhatsBehind = (tab, selector) => difference(tab, selector, "style", "visibility: hidden");

// The contrast of an element's own words with the commonest color around them.
async function legibility(tab, selector) {
  const box = await tab.run((selector) => {
    const range = new Range();
    range.selectNode([...document.querySelector(selector).childNodes].findLast((it) => it.data?.trim()));
    const { x, y, width, height } = range.getBoundingClientRect();
    return { x: x + 2, y: y + 2, width: width - 4, height: height - 4 };
  }, selector);
  const pixels = await luminances(tab, box);
  const [ground] = [...Map.groupBy(pixels, (it) => it).values()].sort((a, b) => b.length - a.length)[0];
  return Math.max(...pixels.map((it) => contrast(it, ground)));
}

for (const theme of ["dark", "light"]) {
  test(`in a ${theme} theme, the marks, the notes, the ticks and the loose tooth are plain to see`, async () => {
    const tab = await openWithTheme(theme);
    await tab.click("Skip to Apple");
    const marks = [["March", "mishap"], ["Hiccup", "sprinkle"], ["Obsession", "sprinkle"], ["Obsession", "mishap"]];
    const shapes = marks.map(([chapter, kind]) => `[aria-label="Skip to ${chapter}"] .${kind}`);
    shapes.push(":nth-last-child(1 of .prim)", ":nth-last-child(1 of .sour)", ".gauge svg > path");

    const faint = [];
    for (const shape of shapes) if ((await againstWhatsBehind(tab, shape)) < 3) faint.push(shape);
    if ((await legibility(tab, "[aria-current=step]")) < 4.5) faint.push("Apple");
    if ((await difference(tab, ".teeth .loose", "class", "plain")) < 3) faint.push("mi");
    if ((await difference(tab, ":nth-last-child(1 of .sour)", "class", "note prim")) < 3) faint.push("sourness");
    await tab.close();
    assert.deepEqual(faint, []);
  });
}

// This runs in the page. It finds one of each kind of word and shape that's in sight and can be used.
function labelParts() {
  const states = ["class", "aria-current", "aria-pressed"];
  const kindOf = (it) =>
    it.matches("main") ? "" : `${kindOf(it.parentNode)} ${it.localName}[${states.map((name) => it.getAttribute(name)).join("")}]`;
  const parts = new Map();
  for (const it of document.querySelectorAll(":is(.stage, .drawing-sheet) *")) {
    const { x, width, height } = it.getBoundingClientRect();
    const hasWords = [...it.childNodes].some((node) => node.nodeType === Node.TEXT_NODE && node.data.trim());
    const isShape = it.childElementCount === 0 && !it.matches("canvas, .marks, [style*='width: 0%']");
    const isLeftOut = it.closest("[aria-disabled=true], .sr-only") || x < 20 || width + height === 0;
    if ((hasWords || isShape) && !isLeftOut) parts.set(kindOf(it), [it, hasWords]);
  }

  return [...parts].map(([kind, [element, hasWords]], i) => {
    element.dataset.part = i;
    return { kind, hasWords, selector: `[data-part="${i}"]` };
  });
}

// The presses that lead to a moment, and what has to show by then.
const moments = [
  [[], ".stave p"],
  [["Skip to Obsession", "Sprinkle high re", "Mute"], ".loose.touched"],
  [["Skip to Triumph", "Sprinkle low sol"], ".whistle ~ .prim"],
];

// Each state that the ordinary look shows by a color, and what it's told from.
const states = [
  [".teeth .loose", "class", "plain touched"],
  [".teeth .gone", "class", "plain loose"],
  [".teeth .touched:not(.loose)", "class", "plain"],
  [".teeth [aria-pressed=true]", "aria-pressed", "false"],
  [".transport [aria-pressed=true]", "aria-pressed", "false"],
  ["[aria-current=step]", "aria-current", "false"],
];

for (const theme of ["dark", "light"]) {
  test(`in a ${theme} theme, every kind of word, shape and state is plain to see`, async () => {
    const [faint, tried] = [new Set(), new Set()];
    for (const [labels, sign] of moments) {
      const tab = await openWithTheme(theme);
      for (const label of labels) await tab.click(label);
      await tab.run(async (sign) => {
        do await studio.frame();
        while (!document.querySelector(sign));
      }, sign);

      for (const { kind, hasWords, selector } of await tab.run(labelParts)) {
        if (tried.has(kind)) continue;
        tried.add(kind);
        const [measure, least] = hasWords ? [legibility, 4.5] : [againstWhatsBehind, 3];
        if ((await measure(tab, selector)) < least) faint.add(kind);
      }

      for (const [selector, attribute, otherwise] of states) {
        if (!(await tab.run((selector) => document.querySelector(selector) !== null, selector))) continue;
        tried.add(selector);
        if ((await difference(tab, selector, attribute, otherwise)) < 3) faint.add(selector);
      }

      await tab.close();
    }

    assert.deepEqual([...faint], []);
    assert.ok(tried.size > 40 && states.every(([selector]) => tried.has(selector)));
  });
}
