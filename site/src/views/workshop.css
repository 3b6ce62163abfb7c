/* It hangs from the top, so that the town doesn't move when a wagon is added. */
.workshop {
  width: min(100vw - 1rem, 72rem);
  max-width: none;
  max-height: calc(100dvh - 1rem);
  margin-top: max(0.5rem, (100dvh - 42rem) / 2);
  padding: 0 1rem 1rem;
  background: var(--panel);
}

.top {
  margin: 0.6rem 0;
}

.benches {
  display: grid;
  grid-template-columns: minmax(0, 1fr) min(24rem, 52%);
  align-items: start;
  gap: 0 1rem;
  margin: 0;
}

/* The town and its verdict stay in sight while the controls scroll, if there's room for both. */
@media (min-height: 32rem), (width > 38rem) {
  .lot {
    position: sticky;
    top: 0;
    z-index: 1;
    background: var(--panel);
  }
}

.town {
  max-width: calc((100dvh - 7.25rem) * 1.6);
  margin-inline: auto;
  cursor: pointer;
  touch-action: manipulation;
}

canvas {
  display: block;
  width: 100%;
  border-radius: 10px;
}

.verdict {
  display: flex;
  align-items: center;
  gap: 0.5rem;
  min-height: 3.25rem;
}

.verdict > div {
  flex: 1;
}

.verdict small {
  display: block;
  color: var(--muted-foreground);
}

.fair {
  color: var(--gold);
}

.verdict p {
  margin: 0;
  font: 700 1.1rem / 1.2 var(--font-heading);
}

.controls {
  display: grid;
  grid-template-columns: minmax(0, 1fr);
  gap: 0.75rem;
}

.billing {
  display: grid;
  grid-template-columns: minmax(0, 1fr) 9rem;
  gap: 0.5rem;
}

.turns {
  width: 100%;
  table-layout: fixed;
  font-size: 0.875rem;
  font-variant-numeric: tabular-nums;
}

.turns :is(th, td) {
  height: auto;
  padding: 0.15rem 0;
  color: inherit;
  text-align: center;
}

.turns th[scope="row"] {
  width: 2.8rem;
  text-align: left;
}

.finish {
  display: grid;
  grid-template-columns: 1fr 1fr;
  gap: 0.5rem;
}

.finish button {
  min-height: 2.75rem;
}

@media (max-width: 38rem) {
  .workshop {
    margin-top: 0.5rem;
    padding-inline: 0.6rem;
  }

  .benches {
    display: block;
  }

  .town {
    max-width: max(20rem, 40dvh * 1.6);
  }

  .verdict p {
    font-size: 0.95rem;
  }
}

/* A control that takes the focus is scrolled out from under the town. */
@media (max-width: 38rem) and (min-height: 32rem) {
  .workshop {
    scroll-padding-top: calc(min(62.5vw, 40dvh) + 3.5rem);
  }
}
