#!/usr/bin/env node
// A page test can't type a capital without Shift, as Caps Lock does.
import assert from "node:assert/strict";
import { withPage } from "./support/page.mjs";

await withPage(async page => {
  await page.click("Set out");
  const dialogs = () => page.run(() => document.querySelectorAll("dialog").length);
  for (const letter of ["M", "P"]) {
    await page.see("The sun waits");
    await page.press(letter, `Key${letter}`);
    assert.equal(await dialogs(), 1, `${letter} should open its dialog`);
    await page.press(letter, `Key${letter}`);
    assert.equal(await dialogs(), 0, `${letter} should close it again`);
  }
});
