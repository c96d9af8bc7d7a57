#!/usr/bin/env node
// A finished drive outlasts a killed browser. A page test's storage loses nothing, so this kills a
// real Chromium, which writes most of its storage to the disk only now and then.
import assert from "node:assert/strict";
import { setTimeout as sleep } from "node:timers/promises";
import { withChromium } from "./support/chromium.mjs";

await withChromium(async (start) => {
  const browser = start();
  const tab = await browser.open("/?rally=1");
  for (const label of ["Start the rally", "On to stage 2", "On to stage 3"]) {
    await tab.click(label);
    await tab.finishStage();
  }

  await tab.click("Open the phrase book");
  await sleep(2000);
  await browser.kill();

  // What a crash took comes back a moment after the page opens.
  const title = await start().open("/?rally=1");
  await sleep(3000);
  assert.match(await title.run(() => textOf("form")), /Your best\s+8:14\.63/);
});
