#!/usr/bin/env node
// On any sideways screen from 568 by 320 up, a lesson can be watched and played without scrolling.
import assert from "node:assert/strict";
import { withChromium } from "./support/chromium.mjs";
import { giveUp, typeMoves } from "./support/playing.mjs";

// These are on both sides of each size at which the styles change, and in between.
const widths = [568, 600, 640, 641, 667, 740, 844, 960, 961, 1024, 1280, 1920];
const heights = [320, 360, 375, 400, 401, 450, 500, 501, 560, 561, 600, 639, 700, 768, 950];
const sizes = widths.flatMap(width => heights.filter(it => it < width).map(height => [width, height]));

// This runs in the page, and says what's wrong with it.
function faults() {
  const { clientWidth, clientHeight, scrollWidth } = document.documentElement;
  const all = selector => [...document.querySelectorAll(selector)];
  const holds = (outer, inner, room) => inner.left >= outer.left + room && inner.top >= outer.top + room
    && inner.right <= outer.right - room && inner.bottom <= outer.bottom - room;
  const found = scrollWidth > clientWidth ? ["it scrolls sideways"] : [];

  const screen = new DOMRect(0, 0, clientWidth, clientHeight);
  const arena = document.querySelector(".arena").getBoundingClientRect();
  for (const part of all("canvas, .current li, .desk button, .slate .tile, .hint, .finding")) {
    const box = part.getBoundingClientRect();
    if (!holds(screen, box, 0) || !holds(arena, box, -0.5)) found.push(`${part.className || part.localName} is cut off`);
    if (box.width < 18) found.push(`${part.className || part.localName} is too small`);
  }

  // The picture is 960 by 560. Nothing happens in the 100 at each side, or the 80 at the top.
  const { width, height } = document.querySelector("canvas").getBoundingClientRect();
  const sky = document.querySelector(".slate") ? 80 : 0;
  if (width / height < 746 / 560 || width / height > 964 / (560 - sky)) found.push("the picture is cropped");
  if (height < 170) found.push("the picture is too small");

  for (const button of all(".pad button, .tools button")) {
    for (const label of [...button.childNodes].filter(node => node instanceof Text && node.data)) {
      const range = new Range();
      range.selectNode(label);
      if (!holds(button.getBoundingClientRect(), range.getBoundingClientRect(), 4)) {
        found.push(`${label.data} is too near its button's edge`);
      }
    }
  }

  return [...new Set(found)];
}

await withChromium({}, async openTab => {
  const tab = await openTab("/?trick=gala-1");
  const found = [];
  async function tryEverySize(state) {
    // A touch screen has larger text and buttons.
    for (const pointer of ["a finger", "a mouse"]) {
      await tab.setTouchScreen(pointer == "a finger");
      await tab.waitFor(`matchMedia("(pointer: coarse)").matches == ${pointer == "a finger"}`);
      for (const [width, height] of sizes) {
        await tab.resize(width, height);
        const wrong = await tab.evaluate(`scrollTo(0, 0); (${faults})()`);
        if (wrong.length > 0) found.push(`${state}, at ${width} by ${height} with ${pointer}: ${wrong}`);
      }
    }
  }

  // These tries leave the longest of the lines under the picture, and of the slate's findings.
  await tryEverySize("at first");
  await typeMoves(tab, "HTHST");
  await tab.waitFor(`document.querySelectorAll(".entry").length == 2`);
  await tryEverySize("after two tries");
  await tab.click(".slate-button");
  await typeMoves(tab, "RRRRRR");
  await tab.waitFor(`document.querySelector(".finding").textContent.endsWith("1 more")`);
  await tryEverySize("with a hunch");
  await typeMoves(tab, "RRRRR");
  await tryEverySize("with a full slate");
  await giveUp(tab);
  await tryEverySize("at the ending");
  assert.equal(found.length, 0, `${found.length} screens are wrong:\n${found.join("\n")}`);
});
