#!/usr/bin/env node
// The browser's Back button brings back an old copy of the page as it was, which has heard nothing
// of what was saved meanwhile. A page test's Back loads the page afresh.
import assert from "node:assert/strict";
import { setTimeout as sleep } from "node:timers/promises";
import { withChromium } from "./support/chromium.mjs";

const [harmless, charming] = ["Your dancing harms nobody.", "Your dancing is quite charming."];

function guess(words, warning) {
  const list = document.querySelector(`[aria-label="Meaning of “${words}”"]`);
  list.value = warning;
  list.dispatchEvent(new Event("change", { bubbles: true }));
}

function readStop() {
  return {
    stage: textOf("hgroup p"),
    guesses: [...document.querySelectorAll("select")].map((it) => it.value).filter(Boolean),
    asked: [...document.querySelectorAll("tr:has(.asked) .slip")].map((it) => it.innerText),
    hasNotice: document.body.innerText.includes("Another copy has saved since"),
  };
}

await withChromium(async (start) => {
  const tab = await start().open("/?rally=1&class=masters");
  await tab.click("Start the rally");
  await tab.finishStage();
  await tab.visit("/");
  await tab.click("Carry on with Masters rally 1");
  for (const words of [harmless, charming]) await tab.click(`Ask about “${words}”`);
  await tab.run(guess, charming, "Tight left");
  await tab.click("On to stage 2");
  await tab.finishStage();

  await tab.send("Runtime.evaluate", { expression: "history.back()" });
  await sleep(2000);
  const onReturn = await tab.run(readStop);
  await tab.click("Ask about “Swans envy your dancing!”");
  await tab.run(guess, harmless, "Jump");
  const afterGuess = await tab.run(readStop);

  await tab.visit("/");
  await tab.click("Carry on with Masters rally 1");
  assert.deepEqual(await tab.run(readStop), {
    stage: "Stage 2 of 3 complete",
    guesses: ["Tight left"],
    asked: [harmless, charming],
    hasNotice: false,
  });
  assert.equal(await tab.run(() => textOf(".figures dd")), "3:33.67");
  const oldStop = { stage: "Stage 1 of 3 complete", guesses: [], asked: [], hasNotice: true };
  assert.deepEqual([onReturn, afterGuess], [oldStop, { ...oldStop, guesses: ["Jump"] }]);
});
