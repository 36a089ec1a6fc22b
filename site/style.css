@import "stet/look";

@palette { color: #a11e1c }

:root {
  --paper: #f3e2b8;
  --gold: #eeb335;
  --red: #b5241c;
  --black: #24101a;
  --green: #126157;
  --font-sans: "Iowan Old Style", Georgia, "Liberation Serif", serif;
  --font-heading: Rockwell, Clarendon, "DejaVu Serif", Georgia, serif;
  /* Small print stops shrinking here. An em is only less in a window under 568 by 320. */
  --least-print: min(11px, 1em);
}

/* The poster is pasted to a tarred fence. */
body {
  margin: 0;
  color: var(--paper);
  background:
    radial-gradient(ellipse at 50% 40%, transparent 35%, #000a),
    repeating-linear-gradient(90deg, #0009 0 3px, #ffffff08 3px 5px, transparent 5px 124px),
    repeating-linear-gradient(90.4deg, #0002 0 1px, transparent 1px 9px, #ffffff04 9px 23px),
    #262024;
}

main {
  display: grid;
  grid-template: minmax(0, 1fr) auto / minmax(0, 1fr);
  height: 100dvh;
}

/* All of the wall is the button. A bill is oversized as it goes up, and mustn't scroll the page. */
#wall {
  container: wall / size;
  overflow: clip;
  display: grid;
  place-items: center;
  outline: none;
  cursor: pointer;
  touch-action: none;
  user-select: none;
  -webkit-user-select: none;
  -webkit-touch-callout: none;
  -webkit-tap-highlight-color: transparent;
}

/* Words on the poster are sized in ems, and an em is a sixtieth of its width. */
.poster {
  --width: min(100cqw, 98cqh * 1200 / 850);
  position: relative;
  width: var(--width);
  font-size: calc(var(--width) / 60);
  line-height: 1.25;
  color: var(--black);
}

canvas {
  display: block;
  width: 100%;
  aspect-ratio: 1200 / 850;
}

/* bills.stet chooses one of these places for each bill. */
.notices { position: absolute; inset-inline: 21%; }
.notices.under_pegs { bottom: 30%; }
.notices.under_clutter { bottom: 15%; }
.notices.under_sisters { bottom: 3%; }
.notices.over_title { inset: 1.2% 9% auto; }

.foot { position: absolute; inset: 89.4% 8.5% auto; }
.foot.gone { visibility: hidden; }

/* This alone decides whether the words lie on the poster. bills.css and tallies.css don't repeat
   its sizes, but ask for the container names that it gives: on-poster, slip and slip-beside. A
   query needs a condition as well as a name, so theirs is (width > 0), which always holds. */
.foot, .notices { container: on-poster / inline-size; }

/* Where they'd be too small to read on the picture, the words move onto slips of their own. */
@container wall (aspect-ratio < 0.85) or (width < 680px) or (height < 492px) {
  .foot, .notices { container-name: slip; }
  .foot { position: relative; inset: 0; padding: 0.6em 0.7em; background: var(--paper); }
  .notices { position: static; }

  /* In a tall window the slips go below it, and cover its empty foot. */
  @container wall (aspect-ratio < 1.25) {
    .poster {
      --width: min(100cqw, (100cqh - 22em) * 1200 / 754);
      font-size: clamp(min(12px, 2.5cqh), 1.8cqh, 3.8cqw);
    }

    .foot { margin: -8% 0.6em 0; }
    .notices { height: 12.5em; margin: 0.9em 0.6em 0; }
  }

  /* In any other they go beside it. */
  @container wall (aspect-ratio >= 1.25) {
    .poster {
      --width: min(100cqw - 21.5em, 98cqh * 1200 / 850);
      display: grid;
      grid-template: "picture foot" auto "picture notices" 1fr / var(--width) 21.5em;
      width: auto;
      min-height: 24em;
      font-size: min(4.1cqh, 1.95cqw, max(11px, 1.6cqw), 15px);
    }

    canvas { grid-area: picture; align-self: center; }
    .foot, .notices { container-name: slip slip-beside; margin: 0.6em 0.6em 0 0.3em; }
  }
}
