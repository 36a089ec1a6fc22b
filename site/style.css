@import "stet/look";

@palette { color: #a11e1c }

:root {
  --paper: #f3e2b8;
  --gold: #eeb335;
  --red: #b5241c;
  --black: #24101a;
  --green: #126157;
  --font-sans: "Iowan Old Style", Georgia, "Liberation Serif", serif;
  --font-heading: Rockwell, Clarendon, "DejaVu Serif", Georgia, serif;
}

/* The poster is pasted to a tarred fence. */
body {
  margin: 0;
  color: var(--paper);
  background:
    radial-gradient(ellipse at 50% 40%, transparent 35%, #000a),
    repeating-linear-gradient(90deg, #0009 0 3px, #ffffff08 3px 5px, transparent 5px 124px),
    repeating-linear-gradient(90.4deg, #0002 0 1px, transparent 1px 9px, #ffffff04 9px 23px),
    #262024;
}

main {
  display: grid;
  grid-template: minmax(0, 1fr) auto / minmax(0, 1fr);
  height: 100dvh;
}

/* All of the wall is the button. */
#wall {
  container-type: size;
  display: grid;
  place-items: center;
  outline: none;
  cursor: pointer;
  touch-action: none;
  user-select: none;
  -webkit-user-select: none;
  -webkit-touch-callout: none;
  -webkit-tap-highlight-color: transparent;
}

/* Words on the poster are sized in ems, and an em is a sixtieth of its width. */
.poster {
  --width: min(100cqw, 98cqh * 1200 / 850);
  position: relative;
  width: var(--width);
  font-size: calc(var(--width) / 60);
  line-height: 1.25;
  color: var(--black);
}

canvas {
  display: block;
  width: 100%;
  aspect-ratio: 1200 / 850;
}

/* A bill covers neither the skin nor the ground. The first and last sit lower, under what's afloat. */
.notices { position: absolute; inset: auto 21% 30%; }
.notices.low { bottom: 15%; }
.foot { position: absolute; inset: 89.4% 8.5% auto; }
.foot.gone { visibility: hidden; }

/* In a tall window the words move off the picture, onto slips of their own below it. */
@container (aspect-ratio < 0.85) {
  .poster { font-size: clamp(min(11px, 2.2cqh), 1.8cqh, 3.8cqw); }
  .foot { position: relative; inset: 0; margin: -8% 0.6em 0; padding: 0.7em 1em; background: var(--paper); }
  .notices { position: static; height: 12em; margin: 0.9em 0.6em 0; }
}

@media (height < 30rem) and (orientation: landscape) {
  main { grid-template: minmax(0, 1fr) / minmax(0, 1fr) auto; }
}
