#!/usr/bin/env node
// A browser wipes its canvases and resets their pens when its GPU restarts. A page test has no step
// for that, so this does it to the built site.
import assert from "node:assert/strict";
import { isDeepStrictEqual } from "node:util";
import { withSite } from "./chromium.mjs";

// This runs in the page, and returns what it saw of the title before and after each wiping.
async function wipeAndLook() {
  const frames = async (count) => {
    for (let i = 0; i < count; i++) await new Promise(requestAnimationFrame);
  };

  // The plates aren't in the document, so they're found as they're copied.
  const inUse = new Set();
  const { drawImage } = CanvasRenderingContext2D.prototype;
  CanvasRenderingContext2D.prototype.drawImage = function (image, ...place) {
    inUse.add(this.canvas).add(image);
    drawImage.call(this, image, ...place);
  };
  while (inUse.size === 0) await frames(1);

  const canvas = document.querySelector("canvas");
  const inkAt = (x, y) => {
    const scale = canvas.width / 1200;
    return [...canvas.getContext("2d").getImageData(x * scale, y * scale, 1, 1).data];
  };
  const look = () => {
    const [red, green] = inkAt(45, 600);
    return { moon: inkAt(610, 150), frame: inkAt(30, 200), isDrowned: green > red };
  };

  const lookAfterWiping = async (isChosen) => {
    inUse.clear();
    await frames(2);
    for (const wiped of [...inUse].filter(isChosen)) {
      wiped.dispatchEvent(new Event("contextlost"));
      wiped.getContext("2d").reset();
      wiped.dispatchEvent(new Event("contextrestored"));
    }
    await frames(3);
    return look();
  };

  const before = look();
  const count = inUse.size;
  const after = { "every canvas": await lookAfterWiping(() => true) };
  for (let i = 0; i < count; i++) after[`canvas ${i}`] = await lookAfterWiping((_, at) => at === i);
  return { before, after };
}

await withSite(async ({ open, run }) => {
  await open();
  const { before, after } = await run(wipeAndLook);
  assert(before.isDrowned);
  const spoiled = Object.keys(after).filter((wiped) => !isDeepStrictEqual(after[wiped], before));
  assert.deepEqual(spoiled, []);
});
