#!/usr/bin/env node
// When the browser's graphics restart, as in a driver's reset, every canvas is wiped. A page test can't do
// that, so this crashes Chromium's GPU process under the built page.
import assert from "node:assert/strict";
import { setTimeout as sleep } from "node:timers/promises";
import { isDeepStrictEqual } from "node:util";
import { withChromium } from "./support/chromium.mjs";

const flags = ["--enable-gpu", "--use-angle=swiftshader", "--ignore-gpu-blocklist", "--enable-gpu-rasterization"];

// Chromium stops using the GPU for a canvas that's read often, so each picture is read from a copy.
function describePage() {
  const pictures = [...document.querySelectorAll("canvas")].map(canvas => {
    const pen = new OffscreenCanvas(canvas.width, canvas.height).getContext("2d");
    pen.drawImage(canvas, 0, 0);
    const { data } = pen.getImageData(0, 0, canvas.width, canvas.height);
    const checksum = data.reduce((sum, byte) => (31 * sum + byte) | 0, 0);
    return `${canvas.ariaLabel} ${checksum || "is blank"}`;
  });
  return {
    pictures,
    words: document.body.innerText,
    fields: [...document.querySelectorAll("input")].map(field => field.value),
    focus: document.activeElement.ariaLabel,
    scrollY,
    saved: { ...localStorage },
  };
}

// Describes the page once its stage is sharp and has stopped changing.
async function settled(tab) {
  for (let earlier; ; await sleep(1500)) {
    await tab.waitForSharpStone();
    const page = await tab.run(describePage);
    if (isDeepStrictEqual(page, earlier)) return page;
    earlier = page;
  }
}

// This looks at every canvas that the page has, so a new one can't be left out.
async function expectRestartChangesNothing(browser, tab, pictureCount) {
  const before = await settled(tab);
  assert.equal(before.pictures.filter(picture => !picture.endsWith("is blank")).length, pictureCount);
  await tab.run(() => {
    window.restored = Promise.all([...document.querySelectorAll("canvas")].map(canvas =>
      new Promise(resolve => canvas.addEventListener("contextrestored", resolve))));
  });
  await browser.send("Browser.crashGpuProcess");
  await tab.run(async () => { await window.restored; });
  const deadline = Date.now() + 30_000;
  while (`${(await tab.run(describePage)).pictures}` !== `${before.pictures}` && Date.now() < deadline) await sleep(200);
  assert.deepEqual(await tab.run(describePage), before, "The page isn't as it was before the restart");
}

await withChromium(flags, async browser => {
  const tab = await browser.newTab();
  await tab.visit("/?stone=4");
  await tab.waitForSharpStone();
  for (const [place, position] of [-20, 3, 25].entries()) {
    await tab.sawAt(position);
    await tab.waitFor(`#reading-${place}`);
  }

  await tab.type("#reading-0", 18);
  await tab.type(".figure input", 26);
  await expectRestartChangesNothing(browser, tab, 4);

  // The report adds the seller's slice, and the stage and the cards meet their second restart. One card is
  // slid to another slice, which is the one that has to come back.
  await tab.type("#reading-1", 32);
  await tab.type("#reading-2", 41);
  await tab.click(".panel .primary");
  await tab.waitFor(".sellers");
  await tab.waitForSharpStone();
  await tab.slide(".cut-2 .profile input", -10);
  await expectRestartChangesNothing(browser, tab, 5);
});
