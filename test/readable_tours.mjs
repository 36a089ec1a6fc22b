#!/usr/bin/env node
// Measures the words of a tour, with the longest numbers that it's likely to show.
import { checkLayouts } from "./layout_checks.mjs";

// These presses win nights 11 and 12 of tour 10,000 in silence: the first with two clatters and its
// pearl, and the second with the one that he then remembers. They're tenths of a second, with the
// button up and down in turn. A test in site/src/rules/understudy.tests makes them, and prints the
// new ones if they change.
const winNight11 = [0, 28, 12, 24, 8, 12, 4, 4, 4, 4, 4, 8, 4, 4, 4, 8, 4, 8, 4, 4, 4, 8, 4, 16];
const winNight12 = [12, 28, 4, 8, 4, 8, 4, 4, 4, 4, 4, 8, 4, 4, 4, 8, 4, 4, 4, 8, 4, 8];

await checkLayouts(async ({ open, run, wait, hold, click, pause, check }) => {
  const openTour = async (night, clatters, breaths_spent = 0) => {
    const tour = { number: 10_000, night, clatters, breaths_spent, best: 12 };
    await run((text) => (localStorage.tour = text), JSON.stringify(tour));
    await open();
    await wait(0.2);
    await hold(0);
  };

  const perform = async (part) => {
    for (const [i, tenths] of part.entries()) await (i % 2 ? hold : wait)(tenths / 10);
  };

  for (const night of [1, 4, 8, 10, 11]) {
    await openTour(night, 2);
    await check(`Night ${night} of 12`);
  }

  await click("Show me how");
  await wait(30);
  await check("Only you can free a sister");
  await hold(0);
  await perform(winNight11);
  await wait(4);
  await check("The pearl makes him forget one clatter");
  await hold(0);
  await check("Night 12 of 12");
  await perform(winNight12);
  await wait(9);
  await check("All Her Sisters");

  await openTour(11, 2, 2);
  await hold(1, 3);
  await check("Her three breaths are spent, and the tour is over");
  await openTour(11, 2);
  await hold(12.6);
  await check("Let go now.Sisters 10");
  await pause();
  await check("The sea is waiting");
  await hold(0, 3);
  await hold(2, 4);
  await check("That was his third clatter");
});
