.roster {
  display: flex;
  align-items: center;
  gap: 0.25rem;
}

.roster > button:first-of-type {
  margin-left: auto;
}

.tapping {
  display: grid;
  grid-template-columns: minmax(0, 1fr) auto;
  align-items: center;
  gap: 0.5rem;
  margin-top: 0.6rem;
  font-size: 0.875rem;
  line-height: 1.25;
}

.fittings {
  display: grid;
  grid-template-columns: minmax(0, 1fr) 4.3rem 4rem;
  gap: 0.5rem;
  margin-block: 0.6rem 0.4rem;
}

.place {
  display: grid;
  grid-template-columns: 2.6rem minmax(0, 1fr) 4.2rem;
  align-items: center;
  min-height: 2.25rem;
}

.place > * {
  grid-column: auto;
}

.place small {
  text-align: right;
}

@media (forced-colors: active) {
  .roster :global([role="tablist"]) {
    gap: 0;
  }

  .roster :global([role="tab"]) {
    padding-inline: 0.35rem;
  }

  /* The look would let the chosen name keep its wagon's color. */
  .roster :global([aria-selected="true"]) b {
    color: HighlightText;
  }
}

@media (forced-colors: active) and (max-width: 30rem) {
  .fittings {
    grid-template-columns: 1fr 1fr;
  }

  .fittings > :first-child {
    grid-column: 1 / -1;
  }
}
