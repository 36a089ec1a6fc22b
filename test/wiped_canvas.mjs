#!/usr/bin/env node
// A browser wipes its canvases and resets their pens when its GPU restarts. A page test has no step
// for that, so this does it to the built site.
import assert from "node:assert/strict";
import { spawn } from "node:child_process";
import { once } from "node:events";
import { mkdtemp, readFile, rm } from "node:fs/promises";
import { createServer } from "node:http";
import { tmpdir } from "node:os";
import { extname, join } from "node:path";
import { isDeepStrictEqual } from "node:util";

// This runs in the page, and returns what it saw of the title before and after each wiping.
async function wipeAndLook() {
  const frames = async (count) => {
    for (let i = 0; i < count; i++) await new Promise(requestAnimationFrame);
  };

  // The plates aren't in the document, so they're found as they're copied.
  const inUse = new Set();
  const { drawImage } = CanvasRenderingContext2D.prototype;
  CanvasRenderingContext2D.prototype.drawImage = function (image, ...place) {
    inUse.add(this.canvas).add(image);
    drawImage.call(this, image, ...place);
  };
  while (inUse.size === 0) await frames(1);

  const canvas = document.querySelector("canvas");
  const inkAt = (x, y) => {
    const scale = canvas.width / 1200;
    return [...canvas.getContext("2d").getImageData(x * scale, y * scale, 1, 1).data];
  };
  const look = () => {
    const [red, green] = inkAt(45, 600);
    return { moon: inkAt(610, 150), frame: inkAt(30, 200), isDrowned: green > red };
  };

  const lookAfterWiping = async (isChosen) => {
    inUse.clear();
    await frames(2);
    for (const wiped of [...inUse].filter(isChosen)) {
      wiped.dispatchEvent(new Event("contextlost"));
      wiped.getContext("2d").reset();
      wiped.dispatchEvent(new Event("contextrestored"));
    }
    await frames(3);
    return look();
  };

  const before = look();
  const count = inUse.size;
  const after = { "every canvas": await lookAfterWiping(() => true) };
  for (let i = 0; i < count; i++) after[`canvas ${i}`] = await lookAfterWiping((_, at) => at === i);
  return { before, after };
}

const types = { ".html": "text/html", ".js": "text/javascript", ".css": "text/css" };
const server = createServer(async (request, response) => {
  const file = join(process.env.SITE, request.url === "/" ? "index.html" : request.url);
  const body = await readFile(file).catch(() => null);
  response.writeHead(body ? 200 : 404, { "content-type": types[extname(file)] ?? "text/plain" });
  response.end(body);
}).listen(0, "127.0.0.1");
await once(server, "listening");

const profile = await mkdtemp(join(tmpdir(), "wiped-canvas-"));
const flags = ["--headless", "--remote-debugging-pipe", "--window-size=700,560"];
if (process.getuid?.() === 0) flags.push("--no-sandbox"); // Chromium has none for root.
const chromium = spawn(
  process.env.CHROME ?? process.env.CHROME_PATH ?? "chromium",
  [...flags, "--disable-background-networking", `--user-data-dir=${profile}`],
  { stdio: ["ignore", "ignore", "ignore", "pipe", "pipe"], timeout: 180_000 },
);
const exited = once(chromium, "exit");

// Chromium's DevTools protocol is JSON, with a zero byte after each message.
const waiting = [];
let unread = "";
chromium.stdio[4].on("data", (chunk) => {
  const messages = (unread + chunk).split("\0");
  unread = messages.pop();
  for (const message of messages.map((text) => JSON.parse(text))) waiting[message.id]?.(message);
});

async function ask(method, params, sessionId) {
  chromium.stdio[3].write(JSON.stringify({ id: waiting.length, method, params, sessionId }) + "\0");
  const reply = await Promise.race([new Promise((resolve) => waiting.push(resolve)), exited]);
  assert(reply.result && !reply.result.exceptionDetails, `${method}: ${JSON.stringify(reply)}`);
  return reply.result;
}

try {
  const { targetId } = await ask("Target.createTarget", { url: "about:blank" });
  const { sessionId } = await ask("Target.attachToTarget", { targetId, flatten: true });
  await ask("Page.navigate", { url: `http://127.0.0.1:${server.address().port}/` }, sessionId);
  const call = { expression: `(${wipeAndLook})()`, awaitPromise: true, returnByValue: true };
  const { before, after } = (await ask("Runtime.evaluate", call, sessionId)).result.value;
  assert(before.isDrowned);
  const spoiled = Object.keys(after).filter((wiped) => !isDeepStrictEqual(after[wiped], before));
  assert.deepEqual(spoiled, []);
} finally {
  chromium.kill();
  await exited;
  server.close();
  await rm(profile, { recursive: true, maxRetries: 10 });
}
