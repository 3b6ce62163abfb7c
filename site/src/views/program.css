.program {
  width: min(100vw - 1rem, 48rem);
  max-width: none;
}

/* Its heading has two lines, and Close stays level with the first. */
.program > .top {
  align-items: start;
}

ol {
  display: grid;
  grid-template-columns: repeat(auto-fill, minmax(min(13rem, 40vw), 1fr));
  gap: 0.5rem;
  padding: 0;
  list-style: none;
}

li {
  margin: 0;
}

.scene {
  display: grid;
  grid-template-columns: auto 1fr;
  align-content: space-between;
  align-items: center;
  gap: 0.4rem;
  width: 100%;
  height: 100%;
  padding: 0.7rem;
  border-radius: 8px;
  background: rgb(255 255 255 / 0.06);
  text-align: left;
  white-space: normal;
}

.scene:hover {
  background: rgb(255 255 255 / 0.12);
}

.scene[aria-current] {
  box-shadow: inset 0 0 0 2px var(--gold);
}

.title {
  grid-column: 1 / -1;
  font: 700 1rem var(--font-heading);
  white-space: pre-wrap;
  overflow-wrap: anywhere;
}

.cast {
  font-family: var(--font-heading);
  letter-spacing: 0.15em;
}

.record {
  color: var(--muted-foreground);
  text-align: right;
}

.earned {
  color: var(--gold);
}

.homemade li {
  display: grid;
  grid-template: 1fr auto / minmax(0, 1fr);
  justify-items: end;
}

.upkeep {
  display: flex;
  flex-wrap: wrap;
  justify-content: end;
}

/* The look would let the open scene keep our colors, which don't go with those that are forced. */
@media (forced-colors: active) {
  .scene[aria-current] {
    forced-color-adjust: auto;
    border: 4px solid Highlight;
    color: ButtonText;
  }
}
