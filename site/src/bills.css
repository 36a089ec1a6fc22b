.bill {
  padding: 0.75em 1.4em 0.85em;
  text-align: center;
  background: radial-gradient(ellipse, #faeecd 55%, #e9d2a0);
  outline: 0.2em double var(--red);
  outline-offset: -0.45em;
  box-shadow: 0 0.2em 0.6em #0009;
  rotate: -0.8deg;
  animation: paste 0.3s ease-out;
}

p { margin: 0; text-wrap: balance; }

h2 {
  margin: 0 0 0.1em;
  font: 900 1.65em / 1.15 var(--font-heading);
  color: var(--red);
}

.kicker, .prompt {
  font: 900 max(0.7em, var(--least-print)) / 1.4 var(--font-heading);
  letter-spacing: 0.12em;
  text-transform: uppercase;
}

.prompt {
  width: fit-content;
  margin: 0.55em auto 0;
  padding: 0.25em 1.8em;
  color: var(--paper);
  background: var(--green);
  clip-path: polygon(0 0, 100% 0, calc(100% - 0.8em) 50%, 100% 100%, 0 100%, 0.8em 50%);
}

/* Small print that has stopped shrinking is set closer. */
@container wall (width < 943px) or (height < 682px) {
  .kicker, .prompt { letter-spacing: 0; }
  .prompt { padding-inline: 1.3em; }
}

/* On the poster, a bill over the title is a strip in two columns, to fit above the picture. */
@container on-poster (width > 0) {
  .over_title .bill {
    display: grid;
    grid: auto auto / auto-flow auto;
    place-items: center;
    justify-content: space-evenly;
    padding: 0.55em 0.8em 0.65em;
    rotate: -0.3deg;
  }

  .over_title h2, .over_title .prompt { margin: 0; }
}

/* A slip beside the poster is narrow. */
@container slip-beside (width > 0) {
  .bill { padding-inline: 0.9em; }
  h2 { font-size: 1.35em; }
  .kicker, .prompt { line-height: 1.25; }
}

@keyframes paste { from { opacity: 0; scale: 1.06; } }

@media (prefers-reduced-motion: reduce) { .bill { animation: none; } }
