#!/usr/bin/env node
// Before the estimate, nothing may tell how good a reading is. A page test can't see colors, so this
// types good and bad readings into the built page, and compares all that Chromium then shows.
import assert from "node:assert/strict";
import { spawn } from "node:child_process";
import { once } from "node:events";
import { mkdtemp, readFile, rm } from "node:fs/promises";
import { createServer } from "node:http";
import { tmpdir } from "node:os";
import { extname, join } from "node:path";
import { setTimeout as sleep } from "node:timers/promises";

// Where stone 4 is sawn, and how green each face is, to the nearest point.
const faces = [{ position: -20, share: 18 }, { position: 3, share: 32 }, { position: 25, share: 41 }];

const types = {
  ".html": "text/html",
  ".js": "text/javascript",
  ".css": "text/css",
  ".svg": "image/svg+xml",
  ".wasm": "application/wasm",
};

const server = createServer(async (request, response) => {
  const path = new URL(request.url, "http://127.0.0.1").pathname.replace(/\/$/, "/index.html");
  const body = await readFile(join(process.env.SITE, path)).catch(() => null);
  response.writeHead(body ? 200 : 404, { "content-type": types[extname(path)] ?? "text/plain" });
  response.end(body);
}).listen(0, "127.0.0.1");
await once(server, "listening");

const profile = await mkdtemp(join(tmpdir(), "hints-"));
const chromium = spawn(
  process.env.CHROME_PATH ?? process.env.CHROME ?? "chromium",
  ["--headless", "--no-sandbox", "--remote-debugging-pipe", `--user-data-dir=${profile}`],
  { stdio: ["ignore", "ignore", "ignore", "pipe", "pipe"], timeout: 300_000 },
);
const exited = once(chromium, "exit");

// Chromium's debugging protocol is JSON, with a zero byte after each message.
const awaited = new Map();
let unread = "", sessionId;
chromium.stdio[4].setEncoding("utf8").on("data", text => {
  const messages = (unread + text).split("\0");
  unread = messages.pop();
  for (const message of messages.map(json => JSON.parse(json))) awaited.get(message.id)?.(message);
});

async function send(method, params = {}) {
  const id = awaited.size + 1;
  const reply = new Promise(resolve => awaited.set(id, resolve));
  chromium.stdio[3].write(JSON.stringify({ id, method, params, sessionId }) + "\0");
  const { result, error } = await Promise.race([reply, exited.then(() => ({ error: "it has gone" }))]);
  assert(!error && !result.exceptionDetails, `${method}: ${JSON.stringify(error ?? result)}`);
  return result;
}

async function inPage(code, ...args) {
  const expression = `(${code})(...${JSON.stringify(args)})`;
  const { result } = await send("Runtime.evaluate", { expression, awaitPromise: true, returnByValue: true });
  return result.value;
}

async function waitFor(selector) {
  while (!await inPage(wanted => document.querySelector(wanted) !== null, selector)) await sleep(50);
}

// Loads the page afresh, so that the stage has only one scene to paint, and waits for its sharp picture.
async function openStone() {
  await send("Page.navigate", { url: `http://127.0.0.1:${server.address().port}/?stone=4` });
  await waitFor("#stage[width='1080'], #stage[width='1440']");
}

// A line for each element, with its attributes, words, computed styles and any picture.
async function describePage() {
  for (let frame = 0; frame < 2; frame++) await new Promise(requestAnimationFrame);
  await Promise.allSettled(document.getAnimations().map(animation => animation.finished));
  return [...document.querySelectorAll("html, title, body, body *")].map(element => {
    const parts = [...element.attributes].map(({ name, value }) => `${name}="${value}"`);

    // What the readings come to is the one thing that may follow them.
    for (const node of element.matches(".combined strong") ? [] : element.childNodes) {
      if (node.nodeType === Node.TEXT_NODE) parts.push(node.data);
    }

    for (const pseudo of ["", "::before", "::after"]) {
      const style = getComputedStyle(element, pseudo);
      if (pseudo && style.content === "none") continue;
      for (const name of style) parts.push(`${pseudo}${name}: ${style.getPropertyValue(name)}`);
    }

    return [element.localName, ...parts, element.toDataURL?.()].join("\n");
  });
}

// How the page looks with this reading, while its box has the focus and once it has been left.
async function looksWith(place, percent) {
  await inPage(id => document.getElementById(id).select(), `reading-${place}`);
  await send("Input.insertText", { text: `${percent}` });
  assert.equal(await inPage(() => document.activeElement.value), `${percent}`);
  const typing = await inPage(describePage);
  await inPage(() => document.activeElement.blur());
  return [...typing, ...await inPage(describePage)];
}

async function sawAt(position) {
  await inPage(value => {
    const slider = document.querySelector(".panel input[type=range]");
    slider.value = value;
    slider.dispatchEvent(new Event("input", { bubbles: true }));
  }, position);
  await inPage(() => document.querySelector(".panel .primary").click());
}

try {
  const { targetId } = await send("Target.createTarget", { url: "about:blank" });
  ({ sessionId } = await send("Target.attachToTarget", { targetId, flatten: true }));
  await send("Emulation.setFocusEmulationEnabled", { enabled: true });
  await send("Emulation.setEmulatedMedia", { features: [{ name: "prefers-reduced-motion", value: "reduce" }] });
  await openStone();
  for (const [place, { position, share }] of faces.entries()) {
    await sawAt(position);
    await waitFor(`#reading-${place}`);
    await openStone();

    // Each face is left well read, so that the last also tries three good readings together.
    const farOff = await looksWith(place, 99);
    for (const percent of [0, share - 5, share + 5, share - 2, share + 2, share]) {
      const looks = await looksWith(place, percent);
      const context = `Reading face ${place + 1} as ${percent} shows otherwise than 99 does`;
      assert.equal(looks.length, farOff.length, `${context}: elements come or go`);
      for (const [at, element] of looks.entries()) {
        if (element === farOff[at]) continue;
        const [lines, others] = [element.split("\n"), farOff[at].split("\n")];
        assert.fail(`${context}, in <${lines[0]}>: ${lines.filter(line => !others.includes(line))}`.slice(0, 400));
      }
    }
  }
} finally {
  sessionId = undefined;
  await send("Browser.close").catch(() => chromium.kill());
  await exited;
  server.close();
  await rm(profile, { recursive: true, maxRetries: 5 });
}
