// Serves the built page and drives Chromium, for the scripts beside this one.
import assert from "node:assert/strict";
import { spawn } from "node:child_process";
import { once } from "node:events";
import { existsSync, mkdtempSync, readFileSync } from "node:fs";
import { rm } from "node:fs/promises";
import { createServer } from "node:http";
import { tmpdir } from "node:os";
import { join } from "node:path";

function serve() {
  return createServer((request, response) => {
    const file = join(process.env.SITE, request.url === "/" ? "index.html" : request.url);
    if (!existsSync(file)) return response.writeHead(404).end();
    response.setHeader("content-type", file.endsWith(".js") ? "text/javascript" : "text/html");
    response.end(readFileSync(file));
  }).listen(0, "127.0.0.1");
}

// Chromium's sandbox won't start as root, and it opens nothing but this page.
function startChromium(profile) {
  const flags = ["--headless", "--remote-debugging-pipe", `--user-data-dir=${profile}`];
  if (process.getuid() === 0) flags.push("--no-sandbox");
  const stdio = ["ignore", "ignore", "ignore", "pipe", "pipe"];
  const child = spawn(process.env.CHROME_PATH || "chromium", flags, { stdio, timeout: 120_000 });
  const replies = new Map();
  let unread = "";
  child.stdio[4].setEncoding("utf8").on("data", (text) => {
    const messages = (unread + text).split("\0");
    unread = messages.pop();
    for (const message of messages.map((it) => JSON.parse(it))) replies.get(message.id)?.(message);
  });

  const ended = once(child, "exit");
  async function send(method, params, sessionId) {
    const id = replies.size + 1;
    const answered = new Promise((resolve) => replies.set(id, resolve));
    child.stdio[3].write(JSON.stringify({ id, method, params, sessionId }) + "\0");
    const reply = await Promise.race([answered, ended]);
    assert.ok(reply.result && !reply.result.exceptionDetails, `${method}: ${JSON.stringify(reply)}`);
    return reply.result;
  }

  return { send, stop: () => (child.kill(), ended) };
}

// This runs in the page, and waits for an element that has the text.
async function find(selector, text = "") {
  for (;;) {
    const found = [...document.querySelectorAll(selector)].find((it) => it.textContent.includes(text));
    if (found) return found;
    await new Promise((resolve) => setTimeout(resolve, 20));
  }
}

// A tab with storage of its own. `run` calls a function in the page, where it can use `find`.
async function openTab(chromium, url) {
  const { browserContextId } = await chromium.send("Target.createBrowserContext");
  const { targetId } = await chromium.send("Target.createTarget", { url: "about:blank", browserContextId });
  const { sessionId } = await chromium.send("Target.attachToTarget", { targetId, flatten: true });
  const send = (method, params) => chromium.send(method, params, sessionId);
  await send("Page.navigate", { url });
  async function run(steps, ...values) {
    const expression = `((find) => (${steps})(...${JSON.stringify(values)}))(${find})`;
    return (await send("Runtime.evaluate", { expression, awaitPromise: true, returnByValue: true })).result.value;
  }

  return { send, run };
}

// Gives `check` a function that opens a tab, which is on the page unless it's given another address.
export async function withChromium(check) {
  const server = serve();
  await once(server, "listening");
  const page = `http://127.0.0.1:${server.address().port}`;
  const profile = mkdtempSync(join(tmpdir(), "chromium-"));
  const chromium = startChromium(profile);
  try {
    await check((url = page) => openTab(chromium, url));
  } finally {
    await chromium.stop();
    server.close();

    // Chromium's helpers can go on writing for a moment, and only this `rm` looks again when it retries.
    await rm(profile, { recursive: true, maxRetries: 10 });
  }
}
