#!/usr/bin/env node
// However the window is left, the sun waits and nothing stays held. A page test lets a frame pass
// after each step, so it can't leave in the same frame as a press.
import assert from "node:assert/strict";
import { withPage } from "./support/page.mjs";

// Runs in the page.
async function pressAndLeave(control, frames, leaving) {
  const press = control === "key"
    ? new KeyboardEvent("keydown", { key: "ArrowDown", code: "ArrowDown", bubbles: true })
    : new PointerEvent("pointerdown", { pointerId: 1, bubbles: true });
  document.querySelector(".stage").dispatchEvent(press);
  while (frames-- > 0) await new Promise(requestAnimationFrame);
  const target = leaving === "visibilitychange" ? document : window;
  target.dispatchEvent(new Event(leaving, { bubbles: true }));
}

await withPage(async page => {
  await page.click("Set out");
  const stuck = [];
  for (const control of ["key", "pointer"]) {
    for (const frames of [0, 1, 2]) {
      for (const leaving of ["blur", "visibilitychange", "pagehide"]) {
        await page.see("The sun waits");
        await page.run(pressAndLeave, control, frames, leaving);
        await page.frames(3);
        if (await page.run(() => document.body.innerText.includes("The sun waits"))) continue;
        stuck.push(`${control}, ${frames} frames, ${leaving}`);
        await page.press("p", "KeyP");
        await page.click("Roll on");
      }
    }
  }

  assert.deepEqual(stuck, []);
});
