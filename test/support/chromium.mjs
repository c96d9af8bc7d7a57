// Serves the built page, and drives a real Chromium, for what the page tests can't reach.
import assert from "node:assert/strict";
import { spawn } from "node:child_process";
import { once } from "node:events";
import { mkdtemp, readFile, rm } from "node:fs/promises";
import { createServer } from "node:http";
import { tmpdir } from "node:os";
import { extname, join } from "node:path";

// This runs in the page, before the page's own scripts. It takes the place of the browser's frames,
// so that a stage needn't take minutes.
function takeOverFrames() {
  let waiting = [];
  window.frameTime = 0;
  window.requestAnimationFrame = (callback) => waiting.push(callback);
  window.runUntil = async (isDone) => {
    while (!isDone()) {
      frameTime += 250;
      for (const callback of waiting.splice(0)) callback(frameTime);
      await scheduler.postTask(() => {}, { priority: "background" });
    }
  };

  // Nobody is here to answer "Leave site?".
  addEventListener("beforeunload", (event) => event.stopImmediatePropagation(), true);

  window.button = (label) =>
    [...document.querySelectorAll("button")].find((it) => (it.ariaLabel ?? it.innerText) == label);
  window.textOf = (selector) => document.querySelector(selector)?.innerText;
}

// Gives `steps` a function that starts Chromium, on the same fresh profile each time.
export async function withChromium(steps) {
  const types = { ".html": "text/html", ".js": "text/javascript", ".css": "text/css" };
  const server = createServer(async (request, response) => {
    const path = new URL(request.url, "http://site").pathname.replace(/\/$/, "/index.html");
    const body = await readFile(join(process.env.SITE, path)).catch(() => null);
    response.writeHead(body ? 200 : 404, { "content-type": types[extname(path)] ?? "" }).end(body);
  });
  await once(server.listen(0, "127.0.0.1"), "listening");
  const profile = await mkdtemp(join(tmpdir(), "navigator-"));
  const browsers = [];
  try {
    await steps(() => {
      browsers.push(start(profile, `http://127.0.0.1:${server.address().port}`));
      return browsers.at(-1);
    });
  } finally {
    for (const browser of browsers) await browser.kill();
    server.close();
    await rm(profile, { recursive: true, maxRetries: 5 });
  }
}

function start(profile, site) {
  // Chromium won't start its sandbox as root.
  const flags = ["--headless", "--remote-debugging-pipe", `--user-data-dir=${profile}`];
  if (process.getuid?.() == 0) flags.push("--no-sandbox");
  const browser = spawn(process.env.CHROME ?? process.env.CHROME_PATH ?? "chromium", flags, {
    stdio: ["ignore", "ignore", "ignore", "pipe", "pipe"],
    timeout: 300_000,
    detached: true,
  });
  const closed = once(browser, "close");

  // Chromium's messages are JSON, each followed by a zero byte.
  const replies = new Map();
  let unread = "";
  browser.stdio[4].setEncoding("utf8").on("data", (text) => {
    const messages = (unread + text).split("\0");
    unread = messages.pop();
    for (const message of messages.map((it) => JSON.parse(it))) replies.get(message.id)?.(message);
  });

  async function ask(method, params, sessionId) {
    const id = replies.size + 1;
    browser.stdio[3].write(JSON.stringify({ id, method, params, sessionId }) + "\0");
    const reply = await Promise.race([new Promise((resolve) => replies.set(id, resolve)), closed]);
    assert(reply.result && !reply.result.exceptionDetails, `${method}: ${JSON.stringify(reply)}`);
    return reply.result;
  }

  // `setUp` runs in each of the tab's pages, before the page's own scripts.
  async function open(address, setUp = () => {}) {
    const { targetId } = await ask("Target.createTarget", { url: "about:blank" });
    const { sessionId } = await ask("Target.attachToTarget", { targetId, flatten: true });
    const send = (method, params) => ask(method, params, sessionId);
    const visit = (address) => send("Page.navigate", { url: site + address });
    const size = { width: 320, height: 240, deviceScaleFactor: 1, mobile: false };
    await send("Emulation.setDeviceMetricsOverride", size);
    await send("Page.enable");
    const source = `(${takeOverFrames})(); (${setUp})()`;
    await send("Page.addScriptToEvaluateOnNewDocument", { source });
    await visit(address);

    // Calls a function in the page, and gives its result.
    async function run(code, ...args) {
      const expression = `(${code})(...${JSON.stringify(args)})`;
      const options = { expression, awaitPromise: true, returnByValue: true };
      return (await send("Runtime.evaluate", options)).result.value;
    }

    async function click(label) {
      await run(async (label) => {
        await runUntil(() => button(label));
        button(label).click();
      }, label);
    }

    // The walls do the steering.
    async function finishStage() {
      const up = { key: "ArrowUp", code: "ArrowUp" };
      await send("Input.dispatchKeyEvent", { type: "keyDown", ...up });
      await run(() => runUntil(() => textOf(".spread")));
      await send("Input.dispatchKeyEvent", { type: "keyUp", ...up });
    }

    return { send, visit, run, click, finishStage };
  }

  // Ends all of this browser's processes at once, as a phone may.
  async function kill() {
    if (browser.exitCode == null && browser.signalCode == null) process.kill(-browser.pid, "SIGKILL");
    await closed;
  }

  return { open, kill };
}
