nav, nav div { display: flex; justify-content: center; align-items: center; gap: 0.4rem; }
nav { flex-wrap: wrap; column-gap: 1.5rem; padding: 0.2rem 0.5rem 0.6rem; }

button {
  display: flex;
  align-items: center;
  gap: 0.35rem;
  min-height: 2rem;
  padding: 0 0.75rem;
  font: 700 0.85rem / 1.1 var(--font-heading);
  cursor: pointer;
}

.ticket {
  --stock: var(--paper);
  border-radius: 2px;
  color: var(--black);
  background:
    radial-gradient(circle at left, transparent 4px, var(--stock) 4.5px) left / 51% no-repeat,
    radial-gradient(circle at right, transparent 4px, var(--stock) 4.5px) right / 51% no-repeat;
}

.ticket span { color: #84181b; }
.ticket[aria-current="true"] { --stock: var(--gold); }
.ticket:enabled:hover { rotate: -3deg; }
.ticket:disabled { opacity: 0.3; cursor: default; }

.tool { color: var(--paper); }
.tool:hover { color: var(--gold); }
button:focus-visible { outline: 2px solid var(--gold); outline-offset: 2px; }

@media (width < 40rem) {
  .ticket { flex-direction: column; gap: 0; padding: 0.4rem 0.3rem; font-size: 0.7rem; }
  .ending { width: min-content; }
  nav div { gap: 0.25rem; }
}

/* On a phone that's turned sideways, the tickets stand in threes beside the poster. */
@media (height < 30rem) and (orientation: landscape) {
  nav, nav div { flex-flow: column; }
  nav div:first-child { display: grid; grid-template-columns: 1fr 1fr 1fr; }
}
