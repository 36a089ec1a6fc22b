#!/usr/bin/env node
// Watches the title and the first opening bill go up, frame by frame, in a desktop browser whose
// scrollbars take up room. It sees the frames that are really painted, but only of two bills, and
// can miss a fault that falls between frames. pastingIsSteady, in layout_checks.mjs, steps through
// every bill's animation in many more windows, but never sees a real frame.
import assert from "node:assert/strict";
import { withSite } from "./chromium.mjs";

// This runs before the page does, and notes each different thing that a frame shows.
function watch() {
  window.seen = new Set();
  requestAnimationFrame(function look() {
    requestAnimationFrame(look);
    const canvas = document.querySelector("canvas");
    if (!canvas) return;
    const { clientWidth, clientHeight } = document.documentElement;
    const isBarred = clientWidth < innerWidth || clientHeight < innerHeight;
    const sizes = [...wall.querySelectorAll("p")].map((p) => getComputedStyle(p).fontSize);
    const isReadable = sizes.every((size) => parseFloat(size) >= 11);
    seen.add(JSON.stringify({ isBarred, isReadable, width: canvas.offsetWidth }));
  });
}

// This runs in the page.
async function openFirstNight() {
  const pasted = async (heading) => {
    while (document.querySelector("h2")?.textContent !== heading) {
      await new Promise(requestAnimationFrame);
    }
    await Promise.all(document.getAnimations().map((animation) => animation.finished));
    for (let i = 0; i < 3; i++) await new Promise(requestAnimationFrame);
  };

  await pasted("The Living Seal-Woman!");
  for (const type of ["keydown", "keyup"]) {
    wall.dispatchEvent(new KeyboardEvent(type, { key: " ", bubbles: true }));
  }
  await pasted("The Horse Fair");
  const frames = [...seen].map((frame) => JSON.parse(frame));

  document.documentElement.style.overflow = "scroll";
  return { frames, scrollbar: innerWidth - document.documentElement.clientWidth };
}

const windows = [[568, 320], [640, 360], [320, 568], [700, 1000], [800, 1000], [850, 1100]];

await withSite(async ({ open, resize, run, runFirst }) => {
  await runFirst(watch);
  const faults = [];
  for (const [width, height] of windows) {
    await resize(width, height);
    await open();
    const { frames, scrollbar } = await run(openFirstNight);
    assert(scrollbar > 0, "this browser's scrollbars take up no room");
    const isSteady = frames.length === 1 && !frames[0].isBarred && frames[0].isReadable;
    if (!isSteady) faults.push(`${width}x${height}: ${JSON.stringify(frames)}`);
  }

  assert.deepEqual(faults, []);
});
