#!/usr/bin/env node
// Times each night of tours 1 to 50, and of tour 10,000, from the press until its opening bill and
// its picture have been painted. It takes some minutes, and wants a machine that isn't busy:
//
//     stet build && SITE=site/tmp/site slow/opening_bills.mjs
import assert from "node:assert/strict";
import { withSite } from "../test/chromium.mjs";
import { winSixNights } from "../test/stepped_game.mjs";

// This runs in the page.
async function timeOpening(number, night) {
  const painted = async () => {
    for (let i = 0; i < 2; i++) await new Promise(requestAnimationFrame);
  };
  while (!document.querySelector(".ticket")) await painted();

  // The page leaves the tour first, or it would follow the new save before the press.
  document.querySelector(".ticket").click();
  localStorage.tour = JSON.stringify({ number, night });
  dispatchEvent(new StorageEvent("storage", { key: "tour", storageArea: localStorage }));
  await painted();

  const start = performance.now();
  document.querySelector(".sisters").click();
  await painted();
  return { ms: performance.now() - start, kicker: document.querySelector(".kicker").textContent };
}

const times = [];
for (const number of [...Array.from({ length: 50 }, (_, i) => i + 1), 10_000]) {
  await withSite(async ({ open, resize, run, runFirst }) => {
    await resize(1000, 720);
    await runFirst(winSixNights);
    await open();
    for (let night = 1; night <= 12; night++) {
      const time = await run(timeOpening, number, night);
      assert.equal(time.kicker, `Tour ${number.toLocaleString("en")} · Night ${night} of 12`);
      times.push(time);
    }
  });
}

times.sort((a, b) => a.ms - b.ms);
console.log({ median: times[times.length / 2], slowest: times.at(-1) });
assert.deepEqual(times.filter(({ ms }) => ms >= 500), []);
