#!/usr/bin/env node
// A restart of the browser's graphics wipes every canvas, which a page test can't bring about.
// Whatever is on the screen, each has to come back looking as it did, while the sun waits.
import assert from "node:assert/strict";
import { setTimeout as sleep } from "node:timers/promises";
import { isDeepStrictEqual } from "node:util";
import { withPage } from "./support/page.mjs";

const canvasesOnGpu = [
  "--use-angle=swiftshader", "--enable-gpu", "--ignore-gpu-blocklist", "--enable-gpu-rasterization",
  "--enable-unsafe-swiftshader",
];

// Runs in the page. Gives its text, and how many pixels of each canvas differ from the first call.
function allThatShows() {
  window.firstPixels ??= [];
  const changes = [...document.querySelectorAll("canvas")].map((canvas, i) => {
    // Reading a canvas's own pixels would move it off the GPU, so this reads a copy.
    const pen = new OffscreenCanvas(canvas.width, canvas.height).getContext("2d", { willReadFrequently: true });
    pen.drawImage(canvas, 0, 0);
    const pixels = new Uint32Array(pen.getImageData(0, 0, canvas.width, canvas.height).data.buffer);

    // One row of the small map, where its ends join, isn't opaque, and so builds up with each coat.
    const first = (firstPixels[i] ??= pixels);
    const rowOf = at => Math.floor(at / canvas.width);
    const isThin = pixel => pixel >>> 24 < 255;
    const join = rowOf(first.findIndex(isThin));
    if (rowOf(first.findLastIndex(isThin)) !== join) throw new Error(`${canvas.ariaLabel} is blank`);

    // Now and then, the GPU blends the edge of a tile a few levels differently.
    const differ = (one, other) => [0, 8, 16, 24].some(bit => Math.abs((one >>> bit & 255) - (other >>> bit & 255)) > 32);
    const changed = first.filter((pixel, at) => rowOf(at) !== join && differ(pixel, pixels[at]));
    return `${canvas.ariaLabel}: ${changed.length}`;
  });
  return { changes, text: document.body.innerText };
}

// Chromium gives up on its GPU after a few restarts, so each screen gets a browser of its own.
for (const screen of ["title", "pause", "atlas"]) {
  await withPage(async page => {
    // The camera then has no descent to make, which would paint the planet again.
    await page.command("Emulation.setEmulatedMedia", { features: [{ name: "prefers-reduced-motion", value: "reduce" }] });
    await page.click("Set out");

    // This lays a road. The small map lags a little behind a drive, but not after a reload.
    await page.command("Input.dispatchKeyEvent", { type: "keyDown", key: "ArrowUp", code: "ArrowUp" });
    while (await page.run(() => document.querySelector(".circuit b").innerText === "0%")) await page.frames(1);
    await page.press("p", "KeyP");
    await page.load();
    await page.see("Continue the voyage");
    if (screen !== "title") {
      await page.click("Continue the voyage");
      await page.press(...(screen === "pause" ? ["p", "KeyP"] : ["m", "KeyM"]));
    }

    await page.frames(3);
    const before = await page.run(allThatShows);
    await page.run(() => addEventListener("contextrestored", () => { window.wasWiped = true }, true));
    await page.crashGraphics();
    let after;
    for (let tries = 0; tries < 20 && !isDeepStrictEqual(after, before); tries++) {
      await sleep(1000);
      if (await page.run(() => window.wasWiped)) after = await page.run(allThatShows);
    }

    assert.deepEqual({ screen, ...after }, { screen, ...before });
  }, canvasesOnGpu);
}
