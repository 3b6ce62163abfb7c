.camera {
  display: grid;
  gap: 0.6rem;
  max-width: none;
}

h2 {
  margin: 0;
}

/* style.css sets these two variables for a phone on its side. */
.dial {
  display: grid;
  grid-template-columns: var(--needs-width, 6.9rem) repeat(9, minmax(0, 1fr));
  gap: 2px;
  font-size: var(--dial-font-size, 0.875rem);
  font-variant-numeric: tabular-nums;
}

.needs,
.gap {
  display: grid;
  grid-template-columns: minmax(0, 1fr);
  grid-template-rows: 2.1rem;
  grid-auto-rows: 1.55rem;
  align-items: center;
  gap: 0;
  padding-bottom: 0.2rem;
  white-space: nowrap;
}

.needs b {
  color: var(--muted-foreground);
  font-weight: 400;
}

.gap {
  position: relative;
  justify-items: center;
  border-radius: 6px;
  background: rgb(255 255 255 / 0.05);
  font-size: inherit;
  cursor: pointer;
}

.gap b {
  font: 700 1.2rem var(--font-heading);
}

/* The radio button covers its whole column. */
.gap input {
  position: absolute;
  inset: 0;
  width: 100%;
  height: 100%;
  margin: 0;
  opacity: 0;
  cursor: inherit;
}

.gap:hover {
  background: rgb(255 255 255 / 0.12);
}

.gap:has(:checked) {
  background: rgb(240 190 90 / 0.16);
  box-shadow: inset 0 0 0 2px var(--gold);
}

.gap:has(:checked) b {
  color: var(--gold);
}

.gap:has(:focus-visible) {
  outline: 2px solid var(--foreground);
  outline-offset: 1px;
}

/* The flag is a box, with the cross of the town's stop sign on its corner. */
.short {
  position: relative;
  min-width: min(1.75rem, 100%);
  border-radius: 3px;
  box-shadow: inset 0 0 0 1px;
  line-height: 1.35;
  text-align: center;
  pointer-events: none;
}

.short::after {
  content: "×";
  position: absolute;
  top: -0.38rem;
  right: -0.2rem;
  width: 0.62rem;
  border-radius: 50%;
  background: var(--foreground);
  color: var(--panel);
  font: 700 0.7rem / 0.62rem var(--font-sans);
}

.legend {
  display: flex;
  align-items: center;
  gap: 0.5rem;
  margin: -0.25rem 0 0;
  color: var(--muted-foreground);
  font-size: 0.75rem;
}

.legend .short {
  min-width: 1.3rem;
  height: 0.8rem;
}

.wrap {
  display: flex;
  flex-wrap: wrap;
  gap: 0.5rem;
}

.wrap button {
  flex: auto;
  width: auto;
}

button {
  width: 100%;
  min-height: 2.75rem;
  font-size: 1.05rem;
}

/* The camera is narrow on an upright phone. */
@media (max-width: 30rem) {
  .dial {
    --needs-width: 5.7rem;
    --dial-font-size: 0.75rem;
  }
}

/* Forced colors have no shadows or tints. */
@media (forced-colors: active) {
  .gap:has(:checked) {
    outline: 3px solid Highlight;
    outline-offset: -2px;
  }

  .gap:has(:focus-visible) {
    outline: 3px double CanvasText;
    outline-offset: 1px;
  }

  .short {
    outline: 1px solid;
    outline-offset: -1px;
  }
}
