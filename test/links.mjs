#!/usr/bin/env node
// A page test's tabs take turns. This opens two links at once in the built page, where each tab may save
// its try before it hears of the other's.
import assert from "node:assert/strict";
import { setTimeout as sleep } from "node:timers/promises";
import { withChromium } from "./support/chromium.mjs";
import { loafLink, otherLink } from "./support/samples.mjs";

const a = { address: loafLink, cells: "1,958 2,865 1,626" };
const b = { address: otherLink, cells: "2,711 2,541 1,626" };
const refusal = "This link's cuts couldn't be used. A try at this stone is under way. Finish it, and then open the link again.";

const pictures = () => [...document.querySelectorAll(".face canvas")].map(canvas => canvas.toDataURL()).join();
const notice = () => document.querySelector(".unused-link")?.textContent ?? "";
const cells = () => [...document.querySelectorAll(".count")].map(count => count.textContent.match(/of (\S+)/)[1]).join(" ");

for (const [links, gap] of [[[a, b], 0], [[a, b], 50], [[a, b], 150], [[a, a], 0]]) {
  await withChromium([], async browser => {
    const tabs = [await browser.newTab(), await browser.newTab()];
    const inBoth = code => Promise.all(tabs.map(tab => tab.run(code)));
    await Promise.all(tabs.map(async (tab, place) => {
      await sleep(place * gap);
      await tab.visit(links[place].address);
      await tab.waitFor("#reading-2");
      await tab.waitForSharpStone();
    }));

    for (let tries = 0; new Set(await inBoth(pictures)).size > 1; tries++) {
      assert(tries < 100, `${gap} ms apart, the tabs never settled on the same faces`);
      await sleep(100);
    }

    // Only the report says whose faces they are.
    const notices = await inBoth(notice);
    await tabs[0].type(".figure input", 26);
    await tabs[0].click(".panel .primary");
    await tabs[0].waitFor(".count");
    const shown = await tabs[0].run(cells);
    assert(links.some(link => link.cells === shown), `${gap} ms apart, the faces are neither link's`);
    assert.deepEqual(notices, links.map(link => link.cells === shown ? "" : refusal), `${gap} ms apart, a tab doesn't say that its link lost`);
  });
}
