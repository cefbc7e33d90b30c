#!/usr/bin/env node
// Looks at the pixels that Chromium draws. A page test reads only the markup, and a style can hide
// or reshape ink that's there.
import assert from "node:assert/strict";
import { inflateSync } from "node:zlib";
import { withChromium } from "./chromium.mjs";
import { chain, load, picture } from "./pictures.mjs";

// The middles of the three specks of Foam in The Great Wave, in cells.
const specks = [[103, 36], [98, 49], [107, 46]];
const cellLength = 15;

// The labels 1 to 6 have 37 dots, and the key has them again. Its names and heading add 171.
const brailleDots = { master: 37, key: 208 };
const skyId = "1";
const leastSkyDots = { master: 1000, key: 20 };

// A sheet's border can show this far into its photograph.
const margin = 20;

const isBlack = (color) => color.every((it) => it < 32);
const isDark = (color) => color.every((it) => it < 64);
const isWhite = (color) => color.every((it) => it > 192);
const isRed = ([red, green, blue]) => red > 200 && green < 80 && blue < 80;

// Reads one of Chromium's screenshots, which have three bytes for each pixel.
function decodePng(png) {
  const [width, height] = [png.readUInt32BE(16), png.readUInt32BE(20)];
  assert.deepEqual([...png.subarray(24, 29)], [8, 2, 0, 0, 0], "the PNG is of another kind");
  const parts = [];
  for (let at = 8; at < png.length; at += png.readUInt32BE(at) + 12) {
    const isData = png.toString("latin1", at + 4, at + 8) === "IDAT";
    if (isData) parts.push(png.subarray(at + 8, at + 8 + png.readUInt32BE(at)));
  }

  const bytes = inflateSync(Buffer.concat(parts));
  const stride = 1 + 3 * width;
  const byteAt = (i, y) => (i < 0 || y < 0 ? 0 : bytes[y * stride + 1 + i]);
  for (let y = 0; y < height; y++) {
    for (let i = 0; i < 3 * width; i++) {
      bytes[y * stride + 1 + i] += guess(bytes[y * stride], byteAt(i - 3, y), byteAt(i, y - 1), byteAt(i - 3, y - 1));
    }
  }

  return (x, y) => [byteAt(3 * x, y), byteAt(3 * x + 1, y), byteAt(3 * x + 2, y)];
}

// Each row of a PNG is stored as its difference from a guess, which one of five filters makes.
function guess(filter, left, above, corner) {
  if (filter < 4) return [0, left, above, (left + above) >> 1][filter];
  const error = (it) => Math.abs(left + above - corner - it);
  return [left, above, corner].reduce((best, it) => (error(it) < error(best) ? it : best));
}

// An <svg> as it's drawn. `at` takes the drawing's own lengths, and a pixel is 0.1 mm.
async function photograph(tab, selector) {
  const { clip, left, top } = await tab.run(async (selector) => {
    const svg = await find(selector);
    const [box, view] = [svg.getBoundingClientRect(), svg.viewBox.baseVal];

    // Chromium starts an <svg> at a whole pixel of the page.
    const [x, y] = [box.x + scrollX, box.y + scrollY].map(Math.round);
    const clip = { x, y, width: Math.ceil(box.width), height: Math.ceil(box.height), scale: view.width / box.width };
    return { clip, left: view.x, top: view.y };
  }, selector);

  const { data } = await tab.send("Page.captureScreenshot", { clip, optimizeForSpeed: true });
  const pixelAt = decodePng(Buffer.from(data, "base64"));
  return { at: (x, y) => pixelAt(Math.floor(x - left), Math.floor(y - top)) };
}

// This runs in the page. It leaves out a texture's dots that come near the edge of their area.
async function describe(selector) {
  const svg = await find(selector);
  const dots = [];
  for (const path of svg.querySelectorAll("path[stroke-width]")) {
    const radius = path.getAttribute("stroke-width") / 2;
    const area = path.closest("[data-region]");
    const reach = [-radius - 16, 0, radius + 16];
    for (const match of path.getAttribute("d").matchAll(/M ?(-?\d+) (-?\d+) ?h0\.1/g)) {
      const [x, y] = match.slice(1).map(Number);
      const isInside = (dx, dy) => area.lastElementChild.isPointInFill({ x: x + dx, y: y + dy });
      if (area && !reach.every((dx) => reach.every((dy) => isInside(dx, dy)))) continue;
      dots.push({ x, y, radius, region: area?.dataset.region ?? null });
    }
  }

  const { x: left, y: top, width, height } = svg.viewBox.baseVal;
  return { dots, left, top, width, height, markup: new XMLSerializer().serializeToString(svg) };
}

// A dot is black all over, and has white all round it, even where a square's corners would be.
function isRoundAndBlack(photo, { x, y, radius }) {
  for (let degrees = 0; degrees < 360; degrees += 15) {
    const angle = (degrees / 180) * Math.PI;
    const at = (far) => photo.at(x + far * Math.cos(angle), y + far * Math.sin(angle));
    if (![0, radius / 2, radius - 2].map(at).every(isBlack) || !isWhite(at(radius + 1.5))) return false;
  }

  return true;
}

// The first place where one has solid ink, and the other has none there or beside it.
function missingInk(one, other, { left, top, width, height }) {
  const near = [-1, 0, 1].flatMap((dy) => [-1, 0, 1].map((dx) => [dx, dy]));
  for (let y = top + margin; y < top + height - margin; y += 2) {
    for (let x = left + margin; x < left + width - margin; x += 2) {
      const isInked = (photo) => ([dx, dy]) => isBlack(photo.at(x + dx, y + dy));
      if (near.every(isInked(one)) && !near.some(isInked(other))) return `${x}, ${y}`;
    }
  }
}

async function openLargeTab(openTab, url) {
  const tab = await openTab(url);
  await tab.send("Emulation.setDeviceMetricsOverride", { width: 1400, height: 2000, deviceScaleFactor: 1, mobile: false });
  return tab;
}

async function checkLostSpecks(tab) {
  const easel = await photograph(tab, "#easel");
  for (const [x, y] of specks) {
    const color = easel.at(x * cellLength, y * cellLength);
    assert.ok(isRed(color), `the speck at ${x}, ${y} is ${color}, and not red`);
  }

  assert.ok(!isRed(easel.at(60 * cellLength, 14 * cellLength)), "Foam is red where it's raised");
}

async function checkInk(tab, name, openTab) {
  const selector = `[aria-label='The ${name}']`;
  const drawing = await tab.run(describe, selector);
  const count = (region) => drawing.dots.filter((it) => it.region === region).length;
  assert.equal(count(null), brailleDots[name], `the ${name} has ${count(null)} dots of braille`);
  assert.ok(count(skyId) >= leastSkyDots[name], `the ${name} has ${count(skyId)} dots of Sky`);

  // The same markup, where none of the page's styles can reach it.
  const bareTab = await openLargeTab(openTab, "about:blank");
  await bareTab.run((markup) => void (document.body.innerHTML = markup), drawing.markup);
  const bare = await photograph(bareTab, selector);

  for (const media of ["screen", "print"]) {
    await tab.send("Emulation.setEmulatedMedia", { media });
    const photo = await photograph(tab, selector);
    const about = `the ${name}, for ${media}`;
    const misshapen = drawing.dots.filter((dot) => !isRoundAndBlack(photo, dot));
    assert.equal(misshapen.length, 0, `${about}: ${misshapen.length} dots aren't round and black`);
    assert.equal(missingInk(bare, photo, drawing), undefined, `${about}: some ink is missing`);
    assert.equal(missingInk(photo, bare, drawing), undefined, `${about}: there's extra ink`);
  }
}

async function openExport(tab) {
  await tab.run(async () => {
    (await find("button", "Export")).click();
    const dialog = await find("dialog[open]");
    await Promise.allSettled(dialog.getAnimations().map((it) => it.finished));
  });
}

// A mast from Sky down into Sea, a dot, and two lips that are too close.
const seascape = picture((x, y) => (y < 56 ? 1 : 2), [
  { lines: [chain(51, (i) => [80, 20 + i])] },
  { dots: [{ x: 20, y: 20 }] },
  { lines: [chain(20, (i) => [130 + i, 100])] },
  { lines: [chain(20, (i) => [130 + i, 102])] },
]);

const range = (from, to) => Array.from({ length: to - from }, (_, i) => from + i);

function checkMast(photo, about) {
  // Its clearing is the block (78, 18, 5, 55). An edge of ink is blurred for 0.2 mm each way.
  for (const y of range(18 * cellLength + 2, 73 * cellLength - 2)) {
    for (const x of range(78 * cellLength + 2, 83 * cellLength - 2)) {
      const far = Math.hypot(x - 1207, Math.max(307 - y, 0, y - 1057));
      if (far < 5.5) assert.ok(isBlack(photo.at(x, y)), `${about}: the mast is broken at ${x}, ${y}`);
      if (far > 9.5) assert.ok(isWhite(photo.at(x, y)), `${about}: the clearing has ink at ${x}, ${y}`);
    }
  }

  // Sky's dots are mostly paper, and an edge would be all ink.
  for (const x of [78 * cellLength - 5, 83 * cellLength + 5]) {
    const beside = range(300, 800).map((y) => photo.at(x, y));
    assert.ok(beside.filter(isWhite).length > beside.length / 2, `${about}: the clearing has an edge`);
  }

  const ownEdge = [...range(1000, 78 * cellLength - 2), ...range(83 * cellLength + 2, 1400)];
  assert.ok(ownEdge.every((x) => isBlack(photo.at(x, 55 * cellLength - 5))), `${about}: Sky's edge stops short`);
}

async function checkLinesAndDots(tab) {
  await load(tab, seascape);
  const easel = await photograph(tab, "#easel");
  const colorAt = (x, y) => easel.at((x + 0.5) * cellLength, (y + 0.5) * cellLength);
  for (const [x, y] of [[80, 40], [20, 20]]) {
    assert.ok(isDark(colorAt(x, y)), `the painting has no detail at ${x}, ${y}`);
  }

  assert.ok(isRed(colorAt(140, 100)) && isRed(colorAt(140, 102)), "the lips aren't red");
  await openExport(tab);
  for (const media of ["screen", "print"]) {
    await tab.send("Emulation.setEmulatedMedia", { media });
    const photo = await photograph(tab, "[aria-label='The master']");
    checkMast(photo, `the master, for ${media}`);
    assert.ok(isRoundAndBlack(photo, { x: 307.5, y: 307.5, radius: 22.5 }), `for ${media}, the dot isn't round`);
  }
}

// Sky's plate would be the block (22, 76, 17, 10), which is on Sea.
async function checkPlateOutline(tab) {
  await load(tab, picture((x, y) => (y < 56 ? 1 : 2), []));
  const pointer = await tab.run(async (x, y) => {
    (await find("#place-label")).click();
    await find("#plate");
    return new DOMPoint(x, y).matrixTransform((await find("#easel")).getScreenCTM()).toJSON();
  }, 30.5 * cellLength, 80.5 * cellLength);

  await tab.send("Input.dispatchMouseEvent", { type: "mouseMoved", x: pointer.x, y: pointer.y });
  await tab.run(async () => void (await find("#plate rect[x='22'][y='76'][width='17'][height='10']")));
  const easel = await photograph(tab, "#easel");
  const colorAt = (x, y) => easel.at(x * cellLength, y * cellLength);
  const [sea, pale] = [colorAt(45.5, 78.5), colorAt(25.5, 78.5)];
  assert.ok(isWhite(pale) && pale.every((it, i) => it > sea[i]), `the outline is ${pale}, and not pale`);
  assert.ok(pale[2] > pale[0] + 10, `Sea's blue doesn't show through ${pale}`);
  for (const [x, y] of [[22, 78.5], [39, 78.5], [25.5, 76], [25.5, 86], [30.5, 80.5]]) {
    assert.ok(isDark(colorAt(x, y)), `the outline is ${colorAt(x, y)} at ${x}, ${y}, and not dark`);
  }
}

await withChromium(async (openTab) => {
  const tab = await openLargeTab(openTab);
  await checkLostSpecks(tab);
  await openExport(tab);
  for (const name of ["master", "key"]) await checkInk(tab, name, openTab);
  await checkLinesAndDots(await openLargeTab(openTab));
  await checkPlateOutline(await openLargeTab(openTab));
});
