// Serves the built page, and drives it in a real Chromium, for what a page test can't do.
import assert from "node:assert/strict";
import { spawn } from "node:child_process";
import { once } from "node:events";
import { mkdtemp, readFile, rm } from "node:fs/promises";
import { createServer } from "node:http";
import { tmpdir } from "node:os";
import { extname, join } from "node:path";
import { setTimeout as sleep } from "node:timers/promises";

const types = {
  ".html": "text/html",
  ".js": "text/javascript",
  ".css": "text/css",
  ".svg": "image/svg+xml",
  ".wasm": "application/wasm",
};

// Calls `use` with a fresh browser, and then closes it.
export async function withChromium(flags, use) {
  const server = createServer(async (request, response) => {
    const path = new URL(request.url, "http://127.0.0.1").pathname.replace(/\/$/, "/index.html");
    const body = await readFile(join(process.env.SITE, path)).catch(() => null);
    response.writeHead(body ? 200 : 404, { "content-type": types[extname(path)] ?? "text/plain" });
    response.end(body);
  }).listen(0, "127.0.0.1");
  await once(server, "listening");

  const profile = await mkdtemp(join(tmpdir(), "jade-"));
  const chromium = spawn(
    process.env.CHROME_PATH ?? process.env.CHROME ?? "chromium",
    ["--headless", "--no-sandbox", "--remote-debugging-pipe", `--user-data-dir=${profile}`, ...flags],
    { stdio: ["ignore", "ignore", "ignore", "pipe", "pipe"], timeout: 300_000 },
  );
  const exited = once(chromium, "exit");

  // Chromium's debugging protocol is JSON, with a zero byte after each message.
  const awaited = new Map();
  let unread = "";
  chromium.stdio[4].setEncoding("utf8").on("data", text => {
    const messages = (unread + text).split("\0");
    unread = messages.pop();
    for (const message of messages.map(json => JSON.parse(json))) awaited.get(message.id)?.(message);
  });

  async function send(method, params = {}, sessionId) {
    const id = awaited.size + 1;
    const reply = new Promise(resolve => awaited.set(id, resolve));
    chromium.stdio[3].write(JSON.stringify({ id, method, params, sessionId }) + "\0");
    const { result, error } = await Promise.race([reply, exited.then(() => ({ error: "it has gone" }))]);
    assert(!error && !result.exceptionDetails, `${method}: ${JSON.stringify(error ?? result)}`);
    return result;
  }

  // Opens a blank tab that acts as if it's in front, with the page's animations off.
  async function newTab() {
    const { targetId } = await send("Target.createTarget", { url: "about:blank" });
    const { sessionId } = await send("Target.attachToTarget", { targetId, flatten: true });
    const tab = new Tab((method, params) => send(method, params, sessionId), server.address().port);
    await tab.send("Emulation.setFocusEmulationEnabled", { enabled: true });
    await tab.send("Emulation.setEmulatedMedia", { features: [{ name: "prefers-reduced-motion", value: "reduce" }] });
    return tab;
  }

  try {
    await use({ send, newTab });
  } finally {
    await send("Browser.close").catch(() => chromium.kill());
    await exited;
    server.close();
    await rm(profile, { recursive: true, maxRetries: 5 });
  }
}

class Tab {
  constructor(send, port) {
    this.send = send;
    this.origin = `http://127.0.0.1:${port}`;
  }

  async visit(address) {
    await this.send("Page.navigate", { url: this.origin + address });
  }

  // Runs a function in the page, and gives its answer.
  async run(code, ...args) {
    const expression = `(${code})(...${JSON.stringify(args)})`;
    const { result } = await this.send("Runtime.evaluate", { expression, awaitPromise: true, returnByValue: true });
    return result.value;
  }

  async waitFor(selector) {
    while (!await this.run(wanted => document.querySelector(wanted) !== null, selector)) await sleep(50);
  }

  async waitForSharpStone() {
    await this.waitFor("#stage[width='1080'], #stage[width='1440']");
  }

  async type(selector, text) {
    await this.run(wanted => document.querySelector(wanted).select(), selector);
    await this.send("Input.insertText", { text: `${text}` });
  }

  async click(selector) {
    await this.run(wanted => document.querySelector(wanted).click(), selector);
  }

  async slide(selector, value) {
    await this.run((wanted, to) => {
      const slider = document.querySelector(wanted);
      slider.value = to;
      slider.dispatchEvent(new Event("input", { bubbles: true }));
    }, selector, value);
  }

  async sawAt(position) {
    await this.slide(".panel input[type=range]", position);
    await this.click(".panel .primary");
  }
}
