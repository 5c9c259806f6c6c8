#!/usr/bin/env node
// A flicked page goes on scrolling until a finger stops it, and that finger may land on a slider. A page
// test's page never coasts, so this flicks the built page.
import assert from "node:assert/strict";
import { setTimeout as sleep } from "node:timers/promises";
import { withChromium } from "./support/chromium.mjs";
import { loafLink } from "./support/samples.mjs";

// Each touch carries its own time, so that a busy machine doesn't slow the flick.
async function touch(tab, heights) {
  const start = Date.now() / 1000;
  const send = (type, step, touchPoints) =>
    tab.send("Input.dispatchTouchEvent", { type, touchPoints, timestamp: start + 0.008 * step });
  for (const [step, y] of heights.entries()) await send(step ? "touchMove" : "touchStart", step, [{ x: 280, y }]);
  await send("touchEnd", heights.length, []);
}

await withChromium([], async browser => {
  const tab = await browser.newTab();
  await tab.send("Emulation.setDeviceMetricsOverride", { width: 390, height: 750, deviceScaleFactor: 1, mobile: true });
  await tab.send("Emulation.setTouchEmulationEnabled", { enabled: true });
  await tab.visit(loafLink);
  await tab.waitFor(".figure input");
  await tab.type(".figure input", 26);
  await tab.click(".panel .primary");
  await tab.waitFor(".sellers");
  await tab.waitForSharpStone();

  // With a chart this tall, the finger lands on it wherever the page has got to.
  await tab.run(() => {
    const chart = document.querySelector(".cut-1 .profile");
    chart.style.height = "20000px";
    chart.scrollIntoView();
  });
  await sleep(500);

  const heading = () => tab.run(() => document.querySelector(".cut-1 h3").textContent);
  const scrolled = () => tab.run(() => scrollY);
  await touch(tab, [700, 640, 580, 520, 460, 400, 340, 280]);
  const lifted = await scrolled();
  for (let tries = 0; await scrolled() < lifted + 100; tries++) {
    assert(tries < 200, "The page didn't coast");
    await sleep(10);
  }

  await touch(tab, [300]);
  await sleep(500);
  assert.equal(await heading(), "Cut 1", "A flick, or the touch that stopped it, slid the chart");
  await touch(tab, [300]);
  await sleep(500);
  assert.equal(await heading(), "Beside cut 1", "A tap on a page at rest didn't slide the chart");
});
