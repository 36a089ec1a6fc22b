// Checks a screen's layout in many shapes of window: that its words can be read, that they cover
// nothing that matters, that it all fits, and that its bill goes up without moving the poster. A
// page test can't ask how large a word is, or where its lines fall, so readable_words.mjs and
// readable_tours.mjs play the built site to each kind of screen and call this.
import assert from "node:assert/strict";
import { withSteppedGame } from "./stepped_game.mjs";

// The sizes are closest together where site/style.css changes the layout.
const widths = [320, 360, 430, 568, 620, 679, 680, 780, 826, 930, 1400];
const heights = [320, 360, 430, 490, 525, 540, 568, 600, 730, 860, 1400];
const windows = widths
  .flatMap((width) => heights.map((height) => ({ width, height })))
  .filter(({ width, height }) => Math.max(width, height) >= 568)
  .concat({ width: 1000, height: 720 });

// These run in the page, for the checks to use.
const rulers = [boxes, overlaps, isInside, covers, onPoster];

function boxes(selector) {
  return [...document.querySelectorAll(selector)].map((part) => part.getBoundingClientRect());
}

function overlaps(a, b) {
  return a.left < b.right && b.left < a.right && a.top < b.bottom && b.top < a.bottom;
}

function isInside(a, b) {
  return a.left >= b.left && a.right <= b.right && a.top >= b.top && a.bottom <= b.bottom;
}

function covers(selector, part) {
  return boxes(selector).some((paper) => overlaps(paper, part));
}

// A part of the poster, given in its own units. Unless it says otherwise, that's all of the yard.
function onPoster({ left = 0, right = 1200, top = 112, bottom = 742 } = {}) {
  const [{ x, y, width }] = boxes("canvas");
  const unit = width / 1200;
  return new DOMRect(x + left * unit, y + top * unit, (right - left) * unit, (bottom - top) * unit);
}

// These run in the page too, in this order, and each yields what it finds wrong.
const checks = [pastingIsSteady, wordsAreReadable, yardIsClear, billHidesNobody, everythingFits];

// Takes down any bill, pastes it up again a step at a time, and leaves it up for the other checks.
// That covers every screen and window, and no frame's timing can hide a fault. But it doesn't see
// the frames that a browser really paints as the page loads or one bill replaces another, or know
// that scrollbars take up room in this one. steady_poster.mjs does both.
function* pastingIsSteady() {
  const bill = document.querySelector(".bill");
  const poster = () => JSON.stringify(boxes("canvas"));
  if (bill) bill.style.display = "none";
  const bare = poster();
  function* look() {
    const { clientWidth, clientHeight } = document.documentElement;
    if (clientWidth < innerWidth || clientHeight < innerHeight) yield "there's a scrollbar";
    if (poster() !== bare) yield "the bill moves or resizes the poster";
  }

  yield* look();
  if (bill) {
    bill.style.display = "";
    const [pasting] = bill.getAnimations();
    for (const share of [0, 0.25, 0.5, 0.75, 1]) {
      pasting.currentTime = share * pasting.effect.getTiming().duration;
      yield* look();
    }
  }

  for (const animation of document.getAnimations()) animation.finish();
}

function* wordsAreReadable() {
  const taken = boxes(".pip, .air");
  const texts = document.createTreeWalker(document.querySelector("main"), NodeFilter.SHOW_TEXT);
  while (texts.nextNode()) {
    const { data, parentElement } = texts.currentNode;
    const paper = parentElement.closest(".bill, .foot:not(.gone), button");
    if (!paper || !data.trim()) continue;
    const size = parseFloat(getComputedStyle(parentElement).fontSize);
    if (size < 11) yield `"${data}" is ${size} pixels`;

    const range = new Range();
    range.selectNode(texts.currentNode);
    for (const { x, y, width, height } of range.getClientRects()) {
      // A line's box is taller than its letters, and taller again on a tilted bill.
      const line = new DOMRect(x + 0.1, y + (height - size) / 2, width - 0.2, size);
      if (!isInside(line, paper.getBoundingClientRect())) yield `"${data}" is cut off`;
      if (taken.some((other) => overlaps(line, other))) yield `"${data}" overlaps something`;
      taken.push(line);
    }
  }
}

function* yardIsClear() {
  if (covers(".foot:not(.gone), button", onPoster())) yield "words cover the yard";

  // The forecast only speaks of landing during a breath, which a paused one still is.
  const forecast = document.querySelector(".forecast").textContent;
  const isInBreath = /will land|will clatter|over hard ground/.test(forecast);
  if (isInBreath && covers(".bill", onPoster())) yield "a bill covers a breath";
}

function* billHidesNobody() {
  // No peg's ring hangs below 365, and neither she nor the seal stands above 605.
  const bill = ".notices:not(.under_clutter, .under_sisters) .bill";
  if (covers(bill, onPoster({ bottom: 365 }))) yield "the bill hides a peg";
  if (covers(bill, onPoster({ top: 605 }))) yield "the bill hides her";

  const ring = onPoster({ top: 0, bottom: 600 });
  if (covers(".under_sisters .bill", ring)) yield "the bill hides a sister";

  // A pearl's ring is within 228 of one side.
  const sides = [onPoster({ right: 228 }), onPoster({ left: 972 })];
  if (sides.some((side) => covers(".bill", side))) yield "the bill hides a pearl";
}

function* everythingFits() {
  const [canvas] = boxes("canvas");
  const papers = boxes(".bill, .foot:not(.gone), button");
  const view = new DOMRect(0, 0, innerWidth, innerHeight);
  if (![canvas, ...papers].every((part) => isInside(part, view))) yield "a part is cut off";
  if (papers.some((a) => papers.some((b) => a !== b && overlaps(a, b)))) yield "parts overlap";
  if (boxes(".ticket").length !== 8) yield "a ticket is missing";
  if (canvas.width < 300) yield "the poster is too small";
}

// This is the source of one function that runs them all, so a window costs one trip to the page.
const findFaults = `() => {
  ${rulers.join("\n")}
  return [${checks}].flatMap((check) => [...new Set(check())]);
}`;

// `play` is given the game's controls, and calls `check` with some words of each screen to measure.
export async function checkLayouts(play) {
  const faults = [];
  await withSteppedGame(async (game) => {
    const check = async (words) => {
      const shown = await game.run(() => wall.textContent);
      assert(shown.includes(words), `"${words}" isn't in "${shown}"`);
      for (const { width, height } of windows) {
        await game.resize(width, height, { dontSetVisibleSize: true });
        const found = await game.run(findFaults);
        for (const fault of found) faults.push(`${words}, ${width}x${height}: ${fault}`);
      }
    };

    await play({ ...game, check });
  });

  assert.deepEqual(faults, []);
}
