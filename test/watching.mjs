#!/usr/bin/env node
// A hidden tab plays slowly, so one that's watching can take it for closed.
import assert from "node:assert/strict";
import { setTimeout as sleep } from "node:timers/promises";
import { withChromium } from "./support/chromium.mjs";
import { mute, shown, typeMoves } from "./support/playing.mjs";

// Types in one tab of two, in a browser with nothing saved, and then calls `watch`.
const typeAndWatch = (initials, watch) => withChromium({}, async openTab => {
  const [player, watcher] = [await openTab("/?trick=matinee-12"), await openTab("/?trick=matinee-12")];
  await player.switchTo();
  await mute(player);
  await typeMoves(player, initials);
  await watch(player, watcher);
});

const expectBothToShow = expected => async (player, watcher) => {
  await watcher.switchTo();
  await sleep(20_000);
  await player.switchTo();
  await player.waitFor(`!document.querySelector(".ahead")`);
  await sleep(1500);
  for (const tab of [player, watcher]) assert.deepEqual(await shown(tab), expected);
};

const won = { notebook: [], title: "Trained in 2 tries!", fish: "7 fish", inHand: 0 };
const oneTry = {
  notebook: ["Try 1 · wanted 1 · the whole trick!"], title: "Your notebook", fish: "4 fish", inHand: 0,
};

const outcomes = await Promise.allSettled([
  typeAndWatch("SLBHTSLBHT", expectBothToShow(won)),
  typeAndWatch("SLBHTE", expectBothToShow({ ...oneTry, flag: "1 of 4" })),
  typeAndWatch("SLBH", async (player, watcher) => {
    await watcher.waitFor(`document.querySelector(".fish").textContent == "4 fish"`);
    await player.close();
    await watcher.waitFor(`document.querySelector(".entry")`);
    await sleep(3000);
    assert.deepEqual(await shown(watcher), { ...oneTry, flag: "2 of 4" });
    await watcher.reload();
    assert.deepEqual(await shown(watcher), { ...oneTry, flag: "2 of 4" });
  }),
]);

assert.deepEqual(outcomes.filter(outcome => outcome.reason).map(({ reason }) => reason.message), []);
