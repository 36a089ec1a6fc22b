#!/usr/bin/env node
// Measures the words of the title, the six nights and the ending.
import { checkLayouts } from "./layout_checks.mjs";

await checkLayouts(async ({ wait, hold, click, pause, check }) => {
  await check("The Living Seal-Woman!");
  for (const night of ["1", "2", "3", "4", "5", "6"]) {
    await click(night);
    await check(`Night ${night}`);
  }

  await hold(2.9);
  await check("will clatter");
  await wait(1.8);
  await check("over hard ground");
  await hold(1, 3);
  await check("The Showman Wakes!");

  await click("2");
  await hold(11.8);
  await check("Her breath is going. Let go now.");
  await pause();
  await check("Interval");

  await click("1");
  for (let breath = 0; breath < 3; breath++) await hold(1, 2);
  await check("Cock-Crow");
  await click("1");
  await hold(13, 4);
  await check("It Knows Her");
  await click("Show me how");
  await wait(16);
  await check("It Can Be Done");

  await click("The End");
  await check("High Water");
  await hold(5.5, 6);
  await check("She Breathes Out");
});
