#!/usr/bin/env node
// A call never cuts off the one before it. Claims and page tests stop at the Voice port, so this
// opens the built page in Chromium, and listens to what it asks of the browser's own speech.
import assert from "node:assert/strict";
import { withChromium } from "./support/chromium.mjs";

// This runs in the page, and takes the place of the browser's voice.
function listen() {
  window.requests = [];
  for (const name of ["speak", "cancel", "pause"]) {
    speechSynthesis[name] = (speech) => requests.push({ name, words: speech?.text, at: frameTime });
  }
}

// Holds the throttle down from the start, and gives the requests up to the finish line.
async function driveStage(label) {
  await runUntil(() => button(label));
  button(label).click();
  await runUntil(() => textOf(".notice"));
  requests.length = 0;
  const throttle = { key: "ArrowUp", code: "ArrowUp", bubbles: true };
  document.querySelector("main").dispatchEvent(new KeyboardEvent("keydown", throttle));
  await runUntil(() => textOf(".notice") == "Finish");
  return requests;
}

await withChromium(async (start) => {
  const tab = await start().open("/?rally=80", listen);
  let overlaps = 0;
  for (const [button, calls] of [["Start the rally", 12], ["On to stage 2", 14]]) {
    const requests = await tab.run(driveStage, button);
    assert.deepEqual(requests.map((it) => it.name), Array(calls).fill("speak"));

    // A voice of ordinary pace says 16 letters a second.
    const isStillSpeaking = (speech, at) => at < speech.at + (1000 * speech.words.length) / 16;
    overlaps += requests.filter((it, i) => i > 0 && isStillSpeaking(requests[i - 1], it.at)).length;
  }

  assert(overlaps > 0, "no call came while the one before it was being spoken");
});
