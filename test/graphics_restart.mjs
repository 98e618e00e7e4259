#!/usr/bin/env node
// Restarts Chromium's graphics, as a driver reset would, and expects the pictures back with no move.
import assert from "node:assert/strict";
import { until, withChromium } from "./lib/chromium.mjs";

// Each canvas's average colors in 16 by 16 blocks, since the browser may smooth an edge differently
// after a restart. They're read from a copy, as reading a canvas can take it off the GPU.
const pictures = (tab, selector) => tab.run((selector) =>
  [...document.querySelectorAll(selector)].map((canvas) => {
    const { width, height } = canvas;
    const pen = new OffscreenCanvas(width, height).getContext("2d", { willReadFrequently: true });
    pen.drawImage(canvas, 0, 0);
    const blocks = Array(16 * 16 * 4).fill(0);
    pen.getImageData(0, 0, width, height).data.forEach((level, i, levels) => {
      const [x, y] = [(i >> 2) % width, Math.floor((i >> 2) / width)];
      const block = Math.floor(y * 16 / height) * 16 + Math.floor(x * 16 / width);
      blocks[block * 4 + i % 4] += level * levels[i | 3] / 255 * 256 / (width * height);
    });
    return blocks;
  }), selector);

const looksLike = (one, other) => one.every((level, i) => Math.abs(level - other[i]) <= 16);

async function expectPicturesBack(browser, tab, selector, count) {
  const before = await pictures(tab, selector);
  assert.equal(before.length, count);
  assert(before.every((picture) => picture.some((level) => level > 0)));
  await tab.run((selector) => {
    window.restored = 0;
    for (const canvas of document.querySelectorAll(selector)) {
      canvas.addEventListener("contextrestored", () => window.restored++, { once: true });
    }
  }, selector);

  await browser.send("Browser.crashGpuProcess");
  await until("the browser restored its graphics", () => tab.run((count) => restored == count, count));
  await until("every picture was back", async () =>
    (await pictures(tab, selector)).every((picture, i) => looksLike(picture, before[i])));
}

await withChromium(async (browser) => {
  const tab = await browser.openTab("/?wall=9");
  for (const label of ["Hint", "Show me"]) await tab.click(label);
  const afterOneHint = await tab.wall();
  for (const label of ["Hint", "Show me"]) await tab.click(label);
  await expectPicturesBack(browser, tab, "#wall, #chart canvas, .sum canvas, .glance canvas, .paints canvas", 20);
  await tab.click("Undo");
  assert.equal(await tab.wall(), afterOneHint);

  await tab.click("Walls");
  await expectPicturesBack(browser, tab, "dialog canvas", 12);
});

// The same goes for every canvas on each of the other screens. Chromium only restarts its graphics
// a few times, so each has a browser of its own.
const screens = [
  ["How to play"],
  [...Array(8).fill(["Hint", "Show me"]).flat(), "Try it with your own eyes"],
];

for (const labels of screens) {
  await withChromium(async (browser) => {
    const tab = await browser.openTab("/?wall=1");
    await tab.send("Emulation.setDeviceMetricsOverride",
      { width: 390, height: 700, deviceScaleFactor: 2, mobile: true });

    // A solved wall would otherwise be in the middle of its replay.
    await tab.send("Emulation.setEmulatedMedia",
      { features: [{ name: "prefers-reduced-motion", value: "reduce" }] });
    for (const label of labels) await tab.click(label);
    const count = await tab.run(() => document.querySelectorAll("canvas").length);
    await expectPicturesBack(browser, tab, "canvas", count);
  });
}
