// The scripts' way to the built site, in a Chromium of their own.
import assert from "node:assert/strict";
import { spawn } from "node:child_process";
import { once } from "node:events";
import { mkdtemp, readFile, rm } from "node:fs/promises";
import { createServer } from "node:http";
import { tmpdir } from "node:os";
import { extname, join } from "node:path";

// `visit` is given `open`, which loads the site, and `resize`, which sets the window's size. Its
// `run` calls a function in the page, and `runFirst` calls one at each load, before the page runs.
export async function withSite(visit) {
  const types = { ".html": "text/html", ".js": "text/javascript", ".css": "text/css" };
  const server = createServer(async (request, response) => {
    const file = join(process.env.SITE, request.url === "/" ? "index.html" : request.url);
    const body = await readFile(file).catch(() => null);
    response.writeHead(body ? 200 : 404, { "content-type": types[extname(file)] ?? "text/plain" });
    response.end(body);
  }).listen(0, "127.0.0.1");
  await once(server, "listening");

  const profile = await mkdtemp(join(tmpdir(), "sea-she-holds-in-"));
  const flags = ["--headless", "--remote-debugging-pipe", "--window-size=700,560"];
  if (process.getuid?.() === 0) flags.push("--no-sandbox"); // Chromium has none for root.
  const chromium = spawn(
    process.env.CHROME ?? process.env.CHROME_PATH ?? "chromium",
    [...flags, "--disable-background-networking", `--user-data-dir=${profile}`],
    { stdio: ["ignore", "ignore", "ignore", "pipe", "pipe"], timeout: 180_000 },
  );
  const exited = once(chromium, "exit");

  // Chromium's DevTools protocol is JSON, with a zero byte after each message.
  const waiting = [];
  let unread = "";
  chromium.stdio[4].on("data", (chunk) => {
    const messages = (unread + chunk).split("\0");
    unread = messages.pop();
    for (const message of messages.map((text) => JSON.parse(text))) waiting[message.id]?.(message);
  });

  async function ask(method, params, sessionId) {
    const message = { id: waiting.length, method, params, sessionId };
    chromium.stdio[3].write(JSON.stringify(message) + "\0");
    const reply = await Promise.race([new Promise((resolve) => waiting.push(resolve)), exited]);
    assert(reply.result && !reply.result.exceptionDetails, `${method}: ${JSON.stringify(reply)}`);
    return reply.result;
  }

  try {
    const { targetId } = await ask("Target.createTarget", { url: "about:blank" });
    const { sessionId } = await ask("Target.attachToTarget", { targetId, flatten: true });
    const askTab = (method, params) => ask(method, params, sessionId);
    await askTab("Page.enable");
    await visit({
      open: () => askTab("Page.navigate", { url: `http://127.0.0.1:${server.address().port}/` }),
      resize: (width, height, options) => {
        const device = { width, height, deviceScaleFactor: 1, mobile: false, ...options };
        return askTab("Emulation.setDeviceMetricsOverride", device);
      },
      runFirst: (code) =>
        askTab("Page.addScriptToEvaluateOnNewDocument", { source: `(${code})()` }),
      run: async (code, ...values) => {
        const expression = `(${code})(...${JSON.stringify(values)})`;
        const call = { expression, awaitPromise: true, returnByValue: true };
        return (await askTab("Runtime.evaluate", call)).result.value;
      },
    });
  } finally {
    chromium.kill();
    await exited;
    server.close();
    await rm(profile, { recursive: true, maxRetries: 10 });
  }
}
