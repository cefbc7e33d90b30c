#!/usr/bin/env node
// Prints the built page to a PDF, which a page test can't do, and measures each sheet. A master that
// has been shrunk to fit has gaps and braille that are too small to feel.
import assert from "node:assert/strict";
import { inflateSync } from "node:zlib";
import { withChromium } from "./chromium.mjs";

const papers = { A4: [210, 297], Letter: [215.9, 279.4] };

// The long title pushes the key onto a second sheet.
const examples = [
  { name: "The Great Wave", title: "Wave.", count: 2, width: 240, height: 168 },
  { name: "The Great Wave", title: "A long title ".repeat(4), count: 3, width: 240, height: 168 },
  { name: "Girl with a Pearl Earring", title: "Pearl.", count: 2, width: 168, height: 240 },
];

// The frame's line is a 3 mm gap away from the picture, and 0.8 mm wide.
const frameMargin = 2 * 3.4;

// This runs in the page.
async function openExport(example, title) {
  (await find("button", "New")).click();
  (await find("[role=menuitem]", example)).click();
  await find("#picture-title", example);
  (await find("[role=tab]", "Tour")).click();
  const field = await find("input[placeholder=Untitled]");
  field.value = title;
  field.dispatchEvent(new Event("input", { bubbles: true }));
  await find("#picture-title", title.trim());
  (await find("button", "Export")).click();
  const dialog = await find("dialog[open]");
  await Promise.allSettled(dialog.getAnimations().map((it) => it.finished));
}

// For each sheet of a PDF, the size of its paper and of each rectangle on it, in millimeters.
function sheetsOf(pdf) {
  const text = pdf.toString("latin1");
  const pages = text.matchAll(/\/Type \/Page\b.*?\/MediaBox \[0 0 (\S+) (\S+)\].*?\/Contents (\d+) /gs);
  return [...pages].map(([, width, height, contents]) => {
    const start = text.indexOf("stream\n", text.indexOf(`\n${contents} 0 obj`)) + "stream\n".length;
    const steps = inflateSync(pdf.subarray(start, text.indexOf("\nendstream", start))).toString("latin1");
    return { paper: [width, height].map(millimeters), rectangles: rectanglesIn(steps) };
  });
}

function rectanglesIn(steps) {
  const scales = [[1, 1]];
  const found = [];
  for (const step of steps.split("\n")) {
    const [first, , third, fourth] = step.split(" ");
    const [across, down] = scales.at(-1);
    if (step === "q") scales.push([across, down]);
    if (step === "Q") scales.pop();
    if (step.endsWith(" cm")) scales[scales.length - 1] = [across * first, down * fourth];
    if (step.endsWith(" re")) found.push([across * third, down * fourth].map(millimeters));
  }

  return found;
}

const millimeters = (points) => (Math.abs(points) / 72) * 25.4;
const isAbout = (size, [width, height], slack) =>
  Math.abs(size[0] - width) < slack && Math.abs(size[1] - height) < slack;

async function check(tab, { name, title, count, width, height }) {
  await tab.run(openExport, name, title);

  for (const [paper, [short, long]] of Object.entries(papers)) {
    const settings = { paperWidth: short / 25.4, paperHeight: long / 25.4, preferCSSPageSize: true };
    const sheets = sheetsOf(Buffer.from((await tab.send("Page.printToPDF", settings)).data, "base64"));
    const about = `${name} on ${paper}`;
    assert.equal(sheets.length, count, `${about}: there are ${sheets.length} sheets`);
    for (const sheet of sheets) {
      const turned = width > height ? [long, short] : [short, long];
      assert.ok(isAbout(sheet.paper, turned, 0.5), `${about}: the paper is ${sheet.paper}`);
    }

    const frame = [width + frameMargin, height + frameMargin];
    const hasFrame = sheets[0].rectangles.some((it) => isAbout(it, frame, 0.3));
    assert.ok(hasFrame, `${about}: the frame isn't at true size`);
  }
}

await withChromium(async (openTab) => {
  for (const example of examples) await check(await openTab(), example);
});
