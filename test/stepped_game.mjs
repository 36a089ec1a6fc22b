// Plays the built site a tenth of a second at a time, as fast as it will go, with six nights won.
import { withSite } from "./chromium.mjs";

// This runs before the page does.
export function winSixNights() {
  const best = { horse_fair: 1, market: 1, menagerie: 1, steam_fair: 1, moor: 1, pier: 1 };
  localStorage.progress = JSON.stringify({ best });
}

// So does this. Frames then only come when they're asked for, and print nothing.
function takeOverFrames() {
  for (const name of ["fill", "stroke", "clip", "drawImage", "fillText", "strokeText"]) {
    CanvasRenderingContext2D.prototype[name] = () => {};
  }

  const waiting = [];
  let now = 0;
  window.requestAnimationFrame = (callback) => waiting.push(callback);
  window.pass = async (seconds) => {
    for (let frame = 0; frame < Math.round(seconds * 10); frame++) {
      while (waiting.length === 0) await new Promise((resolve) => setTimeout(resolve));
      now += 100;
      for (const callback of waiting.splice(0)) callback(now);
      await new Promise((resolve) => setTimeout(resolve));
    }
  };
}

// `play` begins at the title. It's given the site, and these controls, which count in seconds.
export async function withSteppedGame(play) {
  await withSite(async (site) => {
    const { open, run, runFirst } = site;
    const wait = (seconds) => run((time) => pass(time), seconds);
    const key = (type) =>
      run((name) => wall.dispatchEvent(new KeyboardEvent(name, { key: " ", bubbles: true })), type);
    const hold = async (seconds, afterward = 0) => {
      await key("keydown");
      await wait(seconds);
      await key("keyup");
      await wait(afterward);
    };
    const click = async (label) => {
      await run((start) => {
        const buttons = [...document.querySelectorAll("button")];
        buttons.find((it) => it.textContent.startsWith(start)).click();
      }, label);
      await wait(0.1);
    };
    const pause = async () => {
      await run(() => dispatchEvent(new Event("blur")));
      await wait(0.1);
    };

    await runFirst(winSixNights);
    await runFirst(takeOverFrames);
    await open();
    await wait(0.2);
    await play({ ...site, wait, hold, click, pause });
  });
}
