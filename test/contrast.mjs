#!/usr/bin/env node
// Page tests can't read the color of text, so this checks that it stands out from what's behind it.
import assert from "node:assert/strict";
import { withPage } from "./support/page.mjs";

// Runs in the page. Lists the text in these elements that's below WCAG's contrast of 4.5 to 1.
function faintText(selector) {
  const pen = new OffscreenCanvas(1, 1).getContext("2d", { willReadFrequently: true });
  function luminance(layers) {
    for (pen.fillStyle of ["black", ...layers]) pen.fillRect(0, 0, 1, 1);
    const [red, green, blue] = [...pen.getImageData(0, 0, 1, 1).data]
      .map(part => (part <= 10 ? part / 3294 : ((part / 255 + 0.055) / 1.055) ** 2.4));
    return 0.2126 * red + 0.7152 * green + 0.0722 * blue + 0.05;
  }

  const backdrop = it => (it ? [...backdrop(it.parentElement), getComputedStyle(it).backgroundColor] : []);
  const hasText = it => [...it.childNodes].some(node => node instanceof Text && node.data.trim());
  const elements = [...document.querySelectorAll(`:is(${selector}) *`)].filter(hasText);
  if (elements.length === 0) throw new Error(`${selector} has no text`);
  return elements.flatMap(element => {
    const behind = backdrop(element);
    const ratio = luminance([...behind, getComputedStyle(element).color]) / luminance(behind);
    const contrast = Math.max(ratio, 1 / ratio);
    return contrast < 4.5 ? [`${element.textContent} (${contrast.toFixed(1)} to 1)`] : [];
  });
}

await withPage(async page => {
  const faint = [];
  async function read(screen, selector = "dialog:modal") {
    await page.see(screen);
    faint.push(...(await page.run(faintText, selector)).map(text => `${screen}: ${text}`));
  }

  await read("Keeping Up", ".title");
  await page.click("Set out");
  await page.press("ArrowUp", "ArrowUp");
  await page.press("p", "KeyP");

  // This gives the atlas hauls that are built, chosen, open and closed.
  await page.run(() => {
    const voyage = JSON.parse(localStorage.getItem("voyage"));
    voyage.atlas.draft.landmarks = ["landfall", "bell", "kiln", "stones", "lighthouse"];
    voyage.hauls = { errand: { haul: "jars", is_aboard: false }, built: [["plates", 0]] };
    localStorage.setItem("voyage", JSON.stringify(voyage));
    dispatchEvent(new StorageEvent("storage", { key: "voyage", storageArea: localStorage }));
  });
  await page.click("Continue the voyage");
  await page.see("Fetch the jars");

  // From here on no save works, and the notice of that goes into whichever dialog is open.
  await page.run(() => {
    Storage.prototype.setItem = () => { throw new DOMException("", "QuotaExceededError") };
  });
  await page.press("ArrowUp", "ArrowUp");
  await page.press("p", "KeyP");
  await read("couldn't be saved", "#notices");
  await read("The sun is waiting");
  await page.click("New planet");
  await read("Leave this planet?");
  await page.click("Stay");
  await page.click("Roll on");
  await read("The sun waits until you steer", ".dashboard, #notices");
  await page.press("m", "KeyM");
  await read("The village atlas");
  await page.click("Close");

  // The village stands until it freezes.
  await page.press("ArrowDown", "ArrowDown");
  await read("The sunset got away");
  assert.deepEqual(faint, []);
});
