#!/usr/bin/env node
// A restart of the browser's graphics wipes every canvas, which a page test can't bring about.
import assert from "node:assert/strict";
import { setTimeout as sleep } from "node:timers/promises";
import { withPage } from "./support/page.mjs";

const canvasesOnGpu = [
  "--use-angle=swiftshader", "--enable-gpu", "--ignore-gpu-blocklist", "--enable-gpu-rasterization",
  "--enable-unsafe-swiftshader",
];

// Runs in the page. Reading a canvas's own pixels would move it off the GPU, so this reads a copy.
function opacityOf(selector) {
  const pen = new OffscreenCanvas(8, 8).getContext("2d", { willReadFrequently: true });
  pen.drawImage(document.querySelector(selector), 0, 0, 8, 8);
  return pen.getImageData(2, 4, 1, 1).data[3];
}

await withPage(async page => {
  await page.click("Set out");
  await page.press("ArrowUp", "ArrowUp");
  await page.press("p", "KeyP");
  await sleep(3000);
  await page.crashGraphics();
  await sleep(6000);
  await page.click("Roll on");
  await page.press("m", "KeyM");
  const opacities = [];
  for (const canvas of [".stage", ".strip canvas", ".whole-map"]) opacities.push(await page.run(opacityOf, canvas));
  assert.deepEqual(opacities, [255, 255, 255]);
}, canvasesOnGpu);
