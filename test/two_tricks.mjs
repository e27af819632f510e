#!/usr/bin/env node
// Hidden tabs all wake on the same second, so two that are playing save at the same instant.
import assert from "node:assert/strict";
import { setTimeout as sleep } from "node:timers/promises";
import { withChromium } from "./support/chromium.mjs";
import { mute, shown, typeMoves } from "./support/playing.mjs";

const tries = [
  "Try 1 · wanted 1 · 1 bark",
  "Try 2 · wanted 1 · 1 bark",
  "Try 3 · wanted 2 · silence",
  "Try 4 · wanted 2 · silence",
];

await withChromium({ "/other.html": "<canvas></canvas>" }, async openTab => {
  const matinee = await openTab("/?trick=matinee-12");
  const gala = await openTab("/?trick=gala-1");
  const other = await openTab("/other.html");
  await matinee.switchTo();
  await mute(matinee);
  await typeMoves(matinee, "BTBTBTBT");
  await gala.switchTo();
  await typeMoves(gala, "BTBTBT");
  await other.switchTo();
  await sleep(20_000);

  for (const [tab, count, flag] of [[matinee, 4, "2 of 4"], [gala, 3, "2 of 6"]]) {
    const notebook = tries.slice(0, count).reverse();
    const expected = { notebook, title: "Your notebook", fish: "2 fish", flag, inHand: 0 };
    await tab.switchTo();
    await tab.waitFor(`!document.querySelector(".ahead")`);
    await sleep(1500);
    assert.deepEqual(await shown(tab), expected);
    await tab.reload();
    assert.deepEqual(await shown(tab), expected);
  }
});
