// A page test can't ask how large a word is, or where its lines fall. So two scripts play the
// built site to each kind of bill, forecast and advice, and this measures every word in many shapes
// of window.
import assert from "node:assert/strict";
import { withSite } from "./chromium.mjs";

// The sizes are closest together where the layout changes.
const widths = [320, 360, 430, 568, 620, 679, 680, 780, 826, 930, 1400];
const heights = [320, 360, 430, 490, 525, 540, 568, 600, 730, 860, 1400];
const windows = widths
  .flatMap((width) => heights.map((height) => ({ width, height })))
  .filter(({ width, height }) => Math.max(width, height) >= 568)
  .concat({ width: 1000, height: 720 });

// This runs before the page does. Frames then only come when they're asked for, and print nothing.
function takeOver() {
  const best = { horse_fair: 1, market: 1, menagerie: 1, steam_fair: 1, moor: 1, pier: 1 };
  localStorage.progress = JSON.stringify({ best });
  for (const name of ["fill", "stroke", "clip", "drawImage", "fillText", "strokeText"]) {
    CanvasRenderingContext2D.prototype[name] = () => {};
  }

  const waiting = [];
  let now = 0;
  window.requestAnimationFrame = (callback) => waiting.push(callback);
  window.pass = async (seconds) => {
    for (let frame = 0; frame < Math.round(seconds * 10); frame++) {
      while (waiting.length === 0) await new Promise((resolve) => setTimeout(resolve));
      now += 100;
      for (const callback of waiting.splice(0)) callback(now);
      await new Promise((resolve) => setTimeout(resolve));
    }
  };
}

// This runs in the page, and returns what's wrong with it.
function measure() {
  for (const animation of document.getAnimations()) animation.finish();
  const boxes = (selector) =>
    [...document.querySelectorAll(selector)].map((part) => part.getBoundingClientRect());
  const overlaps = (a, b) =>
    a.left < b.right && b.left < a.right && a.top < b.bottom && b.top < a.bottom;
  const isInside = (a, b) =>
    a.left >= b.left && a.right <= b.right && a.top >= b.top && a.bottom <= b.bottom;

  const faults = [];
  const lines = [];
  const texts = document.createTreeWalker(document.querySelector("main"), NodeFilter.SHOW_TEXT);
  while (texts.nextNode()) {
    const { data, parentElement } = texts.currentNode;
    const paper = parentElement.closest(".bill, .foot:not(.gone), button");
    if (!paper || !data.trim()) continue;
    const size = parseFloat(getComputedStyle(parentElement).fontSize);
    if (size < 11) faults.push(`"${data}" is ${size} pixels`);

    const range = new Range();
    range.selectNode(texts.currentNode);
    for (const { x, y, width, height } of range.getClientRects()) {
      // A line's box is taller than its letters, and taller again on a tilted bill.
      const line = new DOMRect(x + 0.1, y + (height - size) / 2, width - 0.2, size);
      if (!isInside(line, paper.getBoundingClientRect())) faults.push(`"${data}" is cut off`);
      if ([...lines, ...boxes(".pip, .air")].some((other) => overlaps(line, other))) {
        faults.push(`"${data}" overlaps something`);
      }
      lines.push(line);
    }
  }

  // In the poster's units, the picture runs from 112 to 742. No peg's ring hangs below 365, and
  // neither she nor the seal stands above 605.
  const [canvas] = boxes("canvas");
  const unit = canvas.width / 1200;
  const band = (from, to) =>
    new DOMRect(canvas.x, canvas.y + from * unit, canvas.width, (to - from) * unit);
  const covers = (selector, part) => boxes(selector).some((paper) => overlaps(paper, part));
  if (covers(".foot:not(.gone), button", band(112, 742))) faults.push("words cover the yard");

  // The forecast only speaks of landing during a breath, which a paused one still is.
  const forecast = document.querySelector(".forecast").textContent;
  const isInBreath = /will land|will clatter|over hard ground/.test(forecast);
  if (isInBreath && covers(".bill", band(112, 742))) faults.push("a bill covers a breath");

  const bill = ".notices:not(.low, .lowest) .bill";
  if (covers(bill, band(112, 365))) faults.push("the bill hides a peg");
  if (covers(bill, band(605, 742))) faults.push("the bill hides her");
  if (covers(".lowest .bill", band(0, 600))) faults.push("the bill hides a sister");

  // A pearl's ring is within 228 of one side.
  const { y, height } = band(112, 742);
  const sides = [0, 972].map((x) => new DOMRect(canvas.x + x * unit, y, 228 * unit, height));
  if (sides.some((side) => covers(".bill", side))) faults.push("the bill hides a pearl");

  const papers = boxes(".bill, .foot:not(.gone), button");
  const view = new DOMRect(0, 0, innerWidth, innerHeight);
  if (![canvas, ...papers].every((part) => isInside(part, view))) faults.push("a part is cut off");
  const isCrowded = papers.some((a) => papers.some((b) => a !== b && overlaps(a, b)));
  if (isCrowded) faults.push("parts overlap");
  if (boxes(".ticket").length !== 8) faults.push("a ticket is missing");
  if (canvas.width < 300) faults.push("the poster is too small");
  return faults;
}

// This runs in the page too. It takes down any bill, and pastes it up again a step at a time.
function measurePasting() {
  const bill = document.querySelector(".bill");
  const faults = new Set();
  const poster = () => JSON.stringify(document.querySelector("canvas").getBoundingClientRect());
  if (bill) bill.style.display = "none";
  const bare = poster();
  const look = () => {
    const { clientWidth, clientHeight } = document.documentElement;
    if (clientWidth < innerWidth || clientHeight < innerHeight) faults.add("there's a scrollbar");
    if (poster() !== bare) faults.add("the bill moves or resizes the poster");
  };

  look();
  if (!bill) return [...faults];
  bill.style.display = "";
  const [pasting] = bill.getAnimations();
  for (const share of [0, 0.25, 0.5, 0.75, 1]) {
    pasting.currentTime = share * pasting.effect.getTiming().duration;
    look();
  }

  return [...faults];
}

// `play` is given the game's controls, and calls `check` with some words of each screen to measure.
export const checkWords = (play) => withSite((site) => checkSite(site, play));

async function checkSite({ ask, open, run }, play) {
  const wait = (seconds) => run((time) => pass(time), seconds);
  const key = (type) =>
    run((name) => wall.dispatchEvent(new KeyboardEvent(name, { key: " ", bubbles: true })), type);
  const hold = async (seconds, afterward = 0) => {
    await key("keydown");
    await wait(seconds);
    await key("keyup");
    await wait(afterward);
  };
  const click = async (label) => {
    await run((start) => {
      const buttons = [...document.querySelectorAll("button")];
      buttons.find((it) => it.textContent.startsWith(start)).click();
    }, label);
    await wait(0.1);
  };

  const faults = [];
  const check = async (words) => {
    const shown = await run(() => wall.textContent);
    assert(shown.includes(words), `"${words}" isn't in "${shown}"`);
    for (const { width, height } of windows) {
      const device = { deviceScaleFactor: 1, mobile: false, dontSetVisibleSize: true };
      await ask("Emulation.setDeviceMetricsOverride", { width, height, ...device });
      const found = [...(await run(measurePasting)), ...(await run(measure))];
      for (const fault of found) faults.push(`${words}, ${width}x${height}: ${fault}`);
    }
  };

  await ask("Page.enable");
  await ask("Page.addScriptToEvaluateOnNewDocument", { source: `(${takeOver})()` });
  await open();
  await wait(0.2);
  await play({ open, run, wait, hold, click, check });
  assert.deepEqual(faults, []);
}
