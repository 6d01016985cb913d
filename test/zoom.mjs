#!/usr/bin/env node
// A page test's pinch ends as its fingers lift, so this checks a zoom that lasts. Wherever it was
// made, and however the fingers land, a pinch on the planet undoes it and does nothing else.
import assert from "node:assert/strict";
import { setTimeout as sleep } from "node:timers/promises";
import { withPage } from "./support/page.mjs";

await withPage(async page => {
  const scale = () => page.run(() => visualViewport.scale);
  const isWaiting = () => page.run(() => document.body.innerText.includes("The sun waits"));
  const fingers = (y, gap) => [[195 - gap / 2, y], [195 + gap / 2, y]];

  // Each puts two fingers down.
  const landings = {
    together: both => page.touch("Start", ...both),
    async "in turn"(both) {
      await Promise.all([page.touch("Start", both[0]), sleep(150).then(() => page.touch("Start", ...both))]);
    },
    async resting(both) {
      await page.touch("Start", ...both);
      await sleep(1000);
    },
  };

  // Moves two fingers from one distance apart to another.
  async function pinch(y, from, to, land = landings.together) {
    await land(fingers(y, from));
    for (let step = 1; step <= 10; step++) {
      await page.touch("Move", ...fingers(y, from + (to - from) * step / 10));
    }

    await page.touch("End");
    await page.frames(3);
  }

  async function enlarge(text, button) {
    await pinch(await page.run(text => document.querySelector(text).getBoundingClientRect().y + 10, text), 100, 200);
    assert.ok(await scale() > 1.5, `${text} should enlarge`);
    await page.click(button);
    await sleep(2000);
  }

  await page.becomePhone(390, 800);
  await page.see("Keeping Up");
  const faults = [];
  for (const [key, text, button, landing] of [
    [null, ".lede", "Set out", "together"],
    ["p", ".hauling", "Roll on", "together"],
    ...Object.keys(landings).map(landing => ["m", ".key", "Close", landing]),
  ]) {
    if (key) await page.press(key, `Key${key.toUpperCase()}`);
    await enlarge(text, button);
    await pinch(400, 300, 60, landings[landing]);
    if (await scale() !== 1) faults.push(`${text}, ${landing}: it's still enlarged`);
    if (!(await isWaiting())) faults.push(`${text}, ${landing}: the sun started`);
    await page.command("Emulation.resetPageScaleFactor");
  }

  assert.deepEqual(faults, []);
  assert.equal(await page.run(() => document.querySelector(".stores b").innerText), "100%");

  // One finger steers, whether or not the zoom has been undone.
  for (const isEnlarged of [false, true]) {
    await page.press("m", "KeyM");
    if (isEnlarged) await enlarge(".key", "Close");
    else await page.press("m", "KeyM");
    await page.touch("Start", [195, 200]);
    await sleep(1000);
    await page.frames(3);
    assert.ok(!(await isWaiting()), "one finger should steer");
    await page.touch("End");
  }
});
