#!/usr/bin/env node
// A page test's pinch ends as its fingers lift, so this checks a zoom that lasts.
import assert from "node:assert/strict";
import { setTimeout as sleep } from "node:timers/promises";
import { withPage } from "./support/page.mjs";

await withPage(async page => {
  const scale = () => page.run(() => visualViewport.scale);
  const isWaiting = () => page.run(() => document.body.innerText.includes("The sun waits"));

  // Moves two fingers from one distance apart to another.
  async function pinch([x, y], from, to) {
    const fingers = gap => [[x - gap / 2, y], [x + gap / 2, y]];
    await page.touch("Start", ...fingers(from));
    for (let step = 1; step <= 10; step++) {
      await page.touch("Move", ...fingers(from + (to - from) * step / 10));
    }

    await page.touch("End");
    await page.frames(3);
  }

  async function enlargeInAtlas() {
    await page.press("m", "KeyM");
    const y = await page.run(() => document.querySelector(".key").getBoundingClientRect().top + 10);
    await pinch([195, y], 100, 200);
    assert.ok(await scale() > 1.5, "the atlas's text should enlarge");
    await page.click("Close");
    await sleep(1000);
  }

  await page.becomePhone(390, 800);
  await page.click("Set out");
  await enlargeInAtlas();
  await pinch([195, 400], 300, 60);
  assert.equal(await scale(), 1, "a pinch on the planet should undo the zoom");
  assert.ok(await isWaiting(), "a pinch shouldn't start the sun");

  await page.touch("Start", [195, 200]);
  await page.frames(3);
  assert.ok(!(await isWaiting()), "one finger should steer again");
});
