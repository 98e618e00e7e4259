#!/usr/bin/env node
// Restarts Chromium's graphics, as a driver reset would, and expects the pictures back with no move.
import assert from "node:assert/strict";
import { until, withChromium } from "./lib/chromium.mjs";

// A small copy of each canvas. Reading its own pixels could make the browser take it off the GPU.
const pictures = (tab, selector) => tab.run((selector) =>
  [...document.querySelectorAll(selector)].map((canvas) => {
    const copy = Object.assign(document.createElement("canvas"), { width: 24, height: 24 });
    const pen = copy.getContext("2d", { willReadFrequently: true });
    pen.drawImage(canvas, 0, 0, 24, 24);
    return [...pen.getImageData(0, 0, 24, 24).data];
  }), selector);

const looksLike = (one, other) => one.every((level, i) => Math.abs(level - other[i]) <= 16);

async function expectPicturesBack(browser, tab, selector, count) {
  const before = await pictures(tab, selector);
  assert.equal(before.length, count);
  assert(before.every((picture) => picture.some((level) => level > 0)));
  await tab.run((selector) => {
    window.restored = 0;
    for (const canvas of document.querySelectorAll(selector)) {
      canvas.addEventListener("contextrestored", () => window.restored++, { once: true });
    }
  }, selector);

  await browser.send("Browser.crashGpuProcess");
  await until("the browser restored its graphics", () => tab.run((count) => restored == count, count));
  await until("every picture was back", async () =>
    (await pictures(tab, selector)).every((picture, i) => looksLike(picture, before[i])));
}

await withChromium(async (browser) => {
  const tab = await browser.openTab("/?wall=9");
  for (const label of ["Hint", "Show me"]) await tab.click(label);
  const afterOneHint = await tab.wall();
  for (const label of ["Hint", "Show me"]) await tab.click(label);
  await expectPicturesBack(browser, tab, "#wall, #chart canvas, .sum canvas, .glance canvas, .paints canvas", 20);
  await tab.click("Undo");
  assert.equal(await tab.wall(), afterOneHint);

  await tab.click("Walls");
  await expectPicturesBack(browser, tab, "dialog canvas", 12);
});
