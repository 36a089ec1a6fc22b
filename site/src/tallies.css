.tallies {
  display: grid;
  grid-template: "breath prompter counts" / 11.5em 1fr 11.5em;
  align-items: center;
  gap: 0.5em 1em;
}

p {
  margin: 0;
  font: 900 max(0.8em, var(--least-print)) / 1.6 var(--font-heading);
  letter-spacing: 0.08em;
  text-transform: uppercase;
}

.breath { grid-area: breath; }
.air { display: flex; height: 1.1em; padding: 0.12em; border: 0.12em solid; border-radius: 1em; }
.air div { height: 100%; border-radius: 1em; background: var(--green); transition: width 0.2s linear; }
.air.short div { background: var(--red); }
.fright {
  flex: none;
  margin-left: auto;
  border-radius: 0 1em 1em 0;
  background: repeating-linear-gradient(-45deg, var(--black) 0 0.12em, transparent 0 0.3em);
}

.prompter { grid-area: prompter; text-align: center; }
.forecast { font-size: 1.45em; line-height: 1.15; color: var(--green); }
.forecast.loud { color: var(--red); }
.advice { min-height: 1.3em; font: italic 1.1em / 1.3 var(--font-sans); letter-spacing: 0; text-transform: none; }

.counts { grid-area: counts; }
.kin, .kin ~ p { line-height: 1.25; }
.count { --pip: var(--green); display: flex; justify-content: end; align-items: center; gap: 0.3em; }
.count:last-child { --pip: var(--red); }
.pip { flex: none; width: 1.05em; height: 1.05em; border: 0.14em solid; border-radius: 50%; }
.pip.filled { background: var(--pip); }

/* Small print that has stopped shrinking is set closer. */
@container wall (width < 825px) or (height < 597px) {
  p { letter-spacing: 0; }
  .count { gap: 0.15em; }
  .pip { width: 0.75em; height: 0.75em; }
}

/* This is a slip, below the poster or beside it. */
@container slip (width > 0) {
  .tallies { grid-template: "prompter prompter" "breath counts" / 1fr auto; gap: 0.3em 0.5em; }
  p { line-height: 1.35; }
  .forecast { font-size: 1.25em; }
}
