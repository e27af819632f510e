#!/usr/bin/env node
// A browser can refuse to write to the clipboard. The tabs of the page tests never do.
import assert from "node:assert/strict";
import { withChromium } from "./support/chromium.mjs";
import { giveUp } from "./support/playing.mjs";

await withChromium({}, async openTab => {
  const tab = await openTab("/?trick=matinee-12");
  await tab.resize(1280, 800);
  await tab.deny("clipboard-write");
  await giveUp(tab);

  // This is Challenge a friend. It takes a real click, or the browser would refuse in any case.
  await tab.click(".panel > footer button:nth-child(2)");
  await tab.waitFor(`document.querySelector(".toast")`);
  const [notice] = (await tab.evaluate(`document.querySelector(".toast").innerText`)).split("\n");
  assert.equal(notice, "That couldn't be copied. Send your friend this page's address.");
});
