#!/usr/bin/env node
// Opens and exports a picture that has all the regions and details that it can, with the largest
// settings. Each detail has long scribbles and many dots, all over the left half of the sheet.
// Then does so with one in which every region has a spot for its label.
import assert from "node:assert/strict";
import { withChromium } from "./chromium.mjs";
import { chain, load, picture } from "./pictures.mjs";

// Goes from 0 up to `most` and back, a step at a time.
const bounce = (step, most) => most - Math.abs((step % (2 * most)) - most);

const details = Array.from({ length: 16 }, (_, n) => ({
  lines: [0, 1, 2].map((pass) => chain(2000, (i) => [bounce(i + 9 * n, 79), bounce((i >> pass) + n, 111)])),
  dots: chain(100, (i) => [(37 * i + n) % 80, (11 * i + 7 * n) % 112]),
}));

const tiles = (x, y) => 1 + Math.floor(x / 40) + 4 * Math.floor(y / 28);

await withChromium(async (openTab) => {
  const tab = await openTab();
  await tab.run(async () => void (await find("#easel")));
  console.time("open");
  await load(tab, picture(tiles, details, { feature: 8, gap: 6 }));
  console.timeEnd("open");

  console.time("export");
  const shown = await tab.run(async () => {
    (await find("button", "Export")).click();
    await find("#tour");
    const count = (selector, text = "") => [...document.querySelectorAll(selector)].filter((it) => it.textContent.includes(text)).length;
    return {
      crowded: count("#open-warnings li", "too close to tell apart"),
      gone: count("#open-warnings li", "disappears"),
      stops: count("#tour p", "Feel for"),
      lines: count("[aria-label='The master'] path[stroke-width='15']"),
      dots: count("[aria-label='The master'] path[stroke-width='120']"),
    };
  });

  console.timeEnd("export");
  assert.deepEqual(shown, { crowded: (16 * 15) / 2, gone: 8, stops: 16, lines: 16, dots: 16 });
});

// The first region is a speck in the corner with no room for a label, so the others' numbers drop by
// one and their labels are placed twice. Each of those has a spot in the middle of its own tile.
const cornered = (x, y) => (tiles(x, y) > 1 ? tiles(x, y) : x < 3 && y < 3 ? 1 : 0);
const spotted = picture(cornered, []);
for (const region of spotted.regions) {
  region.spot = { x: 20 + 40 * ((region.id - 1) % 4), y: 14 + 28 * Math.floor((region.id - 1) / 4) };
}

await withChromium(async (openTab) => {
  const tab = await openTab();
  await tab.run(async () => void (await find("#easel")));
  console.time("open with spots");
  await load(tab, spotted);
  console.timeEnd("open with spots");

  const shown = await tab.run(async () => {
    (await find("button", "Export")).click();
    await find("#tour");
    const texts = (selector) => [...document.querySelectorAll(selector)].map((it) => it.textContent);
    return { warnings: texts("#open-warnings li"), inside: texts("#tour p").filter((it) => it.includes("inside it")).length };
  });

  assert.deepEqual(shown, {
    warnings: ["There's no room to label Region 1.", "Region 1's label isn't where you put it."],
    inside: 15,
  });
});
