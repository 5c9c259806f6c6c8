#!/usr/bin/env node
// Before the estimate, nothing may tell how good a reading is. A page test can't see colors, so this
// types good and bad readings into the built page, and compares all that Chromium then shows.
import assert from "node:assert/strict";
import { withChromium } from "./support/chromium.mjs";

// Where stone 4 is sawn, and how green each face is, to the nearest point.
const faces = [{ position: -20, share: 18 }, { position: 3, share: 32 }, { position: 25, share: 41 }];

// Loads the page afresh, so that the stage has only one scene to paint, and waits for its sharp picture.
async function openStone(tab) {
  await tab.visit("/?stone=4");
  await tab.waitForSharpStone();
}

// A line for each element, with its attributes, words, computed styles and any picture.
async function describePage() {
  for (let frame = 0; frame < 2; frame++) await new Promise(requestAnimationFrame);
  await Promise.allSettled(document.getAnimations().map(animation => animation.finished));
  return [...document.querySelectorAll("html, title, body, body *")].map(element => {
    const parts = [...element.attributes].map(({ name, value }) => `${name}="${value}"`);

    // What the readings come to is the one thing that may follow them.
    for (const node of element.matches(".combined strong") ? [] : element.childNodes) {
      if (node.nodeType === Node.TEXT_NODE) parts.push(node.data);
    }

    for (const pseudo of ["", "::before", "::after"]) {
      const style = getComputedStyle(element, pseudo);
      if (pseudo && style.content === "none") continue;
      for (const name of style) parts.push(`${pseudo}${name}: ${style.getPropertyValue(name)}`);
    }

    return [element.localName, ...parts, element.toDataURL?.()].join("\n");
  });
}

// How the page looks with this reading, while its box has the focus and once it has been left.
async function looksWith(tab, place, percent) {
  await tab.type(`#reading-${place}`, percent);
  assert.equal(await tab.run(() => document.activeElement.value), `${percent}`);
  const typing = await tab.run(describePage);
  await tab.run(() => document.activeElement.blur());
  return [...typing, ...await tab.run(describePage)];
}

await withChromium([], async browser => {
  const tab = await browser.newTab();
  await openStone(tab);
  for (const [place, { position, share }] of faces.entries()) {
    await tab.sawAt(position);
    await tab.waitFor(`#reading-${place}`);
    await openStone(tab);

    // Each face is left well read, so that the last also tries three good readings together.
    const farOff = await looksWith(tab, place, 99);
    for (const percent of [0, share - 5, share + 5, share - 2, share + 2, share]) {
      const looks = await looksWith(tab, place, percent);
      const context = `Reading face ${place + 1} as ${percent} shows otherwise than 99 does`;
      assert.equal(looks.length, farOff.length, `${context}: elements come or go`);
      for (const [at, element] of looks.entries()) {
        if (element === farOff[at]) continue;
        const [lines, others] = [element.split("\n"), farOff[at].split("\n")];
        assert.fail(`${context}, in <${lines[0]}>: ${lines.filter(line => !others.includes(line))}`.slice(0, 400));
      }
    }
  }
});
