#!/usr/bin/env node
// Between two links that were each opened, Back and Forward bring back a page that the browser has
// kept frozen. The tabs of the page tests load it again instead.
import assert from "node:assert/strict";
import { withChromium } from "./support/chromium.mjs";
import { askToGiveUp } from "./support/playing.mjs";

await withChromium({}, async openTab => {
  const tab = await openTab("/?trick=gala-1");
  const count = selector => tab.evaluate(`document.querySelectorAll("${selector}").length`);
  async function goTo(code, script) {
    await tab.evaluate(`setTimeout(() => ${script})`);
    await tab.waitFor(`location.search == "?trick=${code}" && document.querySelector("canvas")`);
  }

  await goTo("gala-2", `location.assign("?trick=gala-2")`);
  for (let moves = 0; moves < 9; moves++) await tab.press("s");
  await askToGiveUp(tab);
  await goTo("gala-1", "history.back()");
  await goTo("gala-2", "history.forward()");
  assert.equal(await count("dialog[open]"), 0, "the question about giving up has closed");
  assert.equal(await count(".ahead"), 0, "the moves that were waiting are dropped");

  // The slate closes too, and then has what was written on it in another tab meanwhile.
  await tab.click(".slate-button");
  await tab.press("s");
  await goTo("gala-1", "history.back()");
  const other = await openTab("/?trick=gala-2");
  await other.click(".slate-button");
  await other.press("ArrowUp");
  await other.waitFor(`document.querySelectorAll(".slate .tile").length == 2`);
  await goTo("gala-2", "history.forward()");
  assert.equal(await count(".slate"), 0, "the slate has closed");
  await tab.click(".slate-button");
  await tab.waitFor(`document.querySelectorAll(".slate .tile").length == 2`);

  // A try that's left as it ends still ends.
  await goTo("rehearsal-0", `location.assign("?trick=rehearsal-0")`);
  for (const key of ["ArrowRight", "ArrowUp", "s"]) await tab.press(key);
  await tab.waitFor(`!document.querySelector(".ahead")`);
  await goTo("gala-2", "history.back()");
  await goTo("rehearsal-0", "history.forward()");
  await tab.waitFor(`document.querySelector(".entry")`);
});
