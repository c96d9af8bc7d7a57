#!/usr/bin/env node
// A call never cuts off the one before it. Claims and page tests stop at the Voice port, so this
// opens the built page in Chromium, and listens to what it asks of the browser's own speech.
import assert from "node:assert/strict";
import { spawn } from "node:child_process";
import { once } from "node:events";
import { mkdtemp, readFile, rm } from "node:fs/promises";
import { createServer } from "node:http";
import { tmpdir } from "node:os";
import { extname, join } from "node:path";

// This runs in the page, before the page's own scripts. It takes the place of the browser's voice,
// and of its frames, so that a stage needn't take minutes.
function listen() {
  let now = 0;
  let waiting = [];
  window.requestAnimationFrame = (callback) => waiting.push(callback);

  const requests = [];
  for (const name of ["speak", "cancel", "pause"]) {
    speechSynthesis[name] = (speech) => requests.push({ name, words: speech?.text, at: now });
  }

  async function runUntil(isDone) {
    while (!isDone()) {
      now += 250;
      for (const callback of waiting.splice(0)) callback(now);
      await scheduler.postTask(() => {}, { priority: "background" });
    }
  }

  // Holds the throttle down from the start, and gives the requests up to the finish line.
  window.driveStage = async (label) => {
    const button = () => [...document.querySelectorAll("button")].find((it) => it.innerText == label);
    const notice = () => document.querySelector(".notice")?.innerText;
    await runUntil(button);
    button().click();
    await runUntil(notice);
    requests.length = 0;
    const throttle = { key: "ArrowUp", code: "ArrowUp", bubbles: true };
    document.querySelector("main").dispatchEvent(new KeyboardEvent("keydown", throttle));
    await runUntil(() => notice() == "Finish");
    return requests;
  };
}

const types = { ".html": "text/html", ".js": "text/javascript", ".css": "text/css" };
const server = createServer(async (request, response) => {
  const path = new URL(request.url, "http://site").pathname.replace(/\/$/, "/index.html");
  const body = await readFile(join(process.env.SITE, path)).catch(() => null);
  response.writeHead(body ? 200 : 404, { "content-type": types[extname(path)] ?? "" }).end(body);
});
await once(server.listen(0, "127.0.0.1"), "listening");

// Chromium won't start its sandbox as root.
const profile = await mkdtemp(join(tmpdir(), "speech-"));
const flags = ["--headless", "--remote-debugging-pipe", `--user-data-dir=${profile}`];
if (process.getuid?.() == 0) flags.push("--no-sandbox");
const browser = spawn(process.env.CHROME ?? process.env.CHROME_PATH ?? "chromium", flags, {
  stdio: ["ignore", "ignore", "ignore", "pipe", "pipe"],
  timeout: 300_000,
});
const closed = once(browser, "close");

// Chromium's messages are JSON, each followed by a zero byte.
const replies = new Map();
let unread = "";
browser.stdio[4].setEncoding("utf8").on("data", (text) => {
  const messages = (unread + text).split("\0");
  unread = messages.pop();
  for (const message of messages.map((it) => JSON.parse(it))) replies.get(message.id)?.(message);
});

async function ask(method, params, sessionId) {
  const id = replies.size + 1;
  browser.stdio[3].write(JSON.stringify({ id, method, params, sessionId }) + "\0");
  const reply = await Promise.race([new Promise((resolve) => replies.set(id, resolve)), closed]);
  assert(reply.result && !reply.result.exceptionDetails, `${method}: ${JSON.stringify(reply)}`);
  return reply.result;
}

try {
  const { targetId } = await ask("Target.createTarget", { url: "about:blank" });
  const { sessionId } = await ask("Target.attachToTarget", { targetId, flatten: true });
  const tab = (method, params) => ask(method, params, sessionId);
  const size = { width: 320, height: 240, deviceScaleFactor: 1, mobile: false };
  await tab("Emulation.setDeviceMetricsOverride", size);
  await tab("Page.enable");
  await tab("Page.addScriptToEvaluateOnNewDocument", { source: `(${listen})()` });
  await tab("Page.navigate", { url: `http://127.0.0.1:${server.address().port}/?rally=80` });

  let overlaps = 0;
  for (const [button, calls] of [["Start the rally", 12], ["On to stage 2", 14]]) {
    const expression = `driveStage("${button}")`;
    const { result } = await tab("Runtime.evaluate", { expression, awaitPromise: true, returnByValue: true });
    const requests = result.value;
    assert.deepEqual(requests.map((it) => it.name), Array(calls).fill("speak"));

    // A voice of ordinary pace says 16 letters a second.
    const isStillSpeaking = (speech, at) => at < speech.at + (1000 * speech.words.length) / 16;
    overlaps += requests.filter((it, i) => i > 0 && isStillSpeaking(requests[i - 1], it.at)).length;
  }

  assert(overlaps > 0, "no call came while the one before it was being spoken");
} finally {
  browser.kill();
  await closed;
  server.close();
  await rm(profile, { recursive: true, maxRetries: 5 });
}
