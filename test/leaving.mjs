#!/usr/bin/env node
// A page test lets a frame pass after each step, so it can't leave the window in the same frame as
// a key goes down.
import assert from "node:assert/strict";
import { withPage } from "./support/page.mjs";

await withPage(async page => {
  await page.click("Set out");
  await page.see("The sun waits");
  await page.run(() => {
    const key = { key: "ArrowDown", code: "ArrowDown", bubbles: true };
    document.querySelector("main").dispatchEvent(new KeyboardEvent("keydown", key));
    window.dispatchEvent(new Event("blur"));
  });
  await page.frames(5);
  assert.match(await page.run(() => document.querySelector(".advice").innerText), /The sun waits/);
});
