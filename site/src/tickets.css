nav, nav div { display: flex; justify-content: center; align-items: center; gap: 0.4rem; }
nav { flex-wrap: wrap; column-gap: 1.5rem; padding: 0.2rem 0.5rem 0.6rem; }

button {
  display: flex;
  align-items: center;
  gap: 0.35rem;
  min-height: 2rem;
  padding: 0 0.75rem;
  font: 700 0.85rem / 1.1 var(--font-heading);
  cursor: pointer;
}

.ticket {
  --stock: var(--paper);
  border-radius: 2px;
  color: var(--black);
  background:
    radial-gradient(circle at left, transparent 4px, var(--stock) 4.5px) left / 51% no-repeat,
    radial-gradient(circle at right, transparent 4px, var(--stock) 4.5px) right / 51% no-repeat;
}

.ticket span, .ticket small { font-size: 1em; color: #84181b; }
.ticket[aria-current="true"] { --stock: var(--gold); }
.ticket:enabled:hover { rotate: -3deg; }
.ticket:disabled { opacity: 0.3; cursor: default; }

.tool { color: var(--paper); }
.tool:hover { color: var(--gold); }
button:focus-visible { outline: 2px solid var(--gold); outline-offset: 2px; }

/* These are small enough to share one row on a phone that's turned sideways. */
@media (width < 68rem) {
  nav { gap: 0.2rem 2vw; padding: 0.2rem 0.3rem 0.4rem; }
  nav div { gap: 0.25rem; }
  button { padding: 0 max(0.3rem, 2.5vw - 0.7rem); font-size: clamp(11px, 1.55vw, 0.8rem); }
  .ticket { flex-direction: column; gap: 0; padding-block: 0.35rem; }
  .ending { width: min-content; }
  .ending, .sisters { padding-inline: max(0.55rem, 2.5vw - 0.5rem); }

  /* The tools' words break before the row does. */
  nav div:last-child { flex: 1 1 9rem; max-width: max-content; }
  .tool { flex: 0 1 auto; white-space: normal; }
}

/* On an upright phone, the last ticket shares a second row with the tools. */
@media (width < 26rem) {
  nav { column-gap: 0.25rem; }
  nav div { display: contents; }
}
