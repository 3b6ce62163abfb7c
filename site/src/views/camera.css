.camera {
  display: grid;
  gap: 0.6rem;
  max-width: none;
}

h2 {
  margin: 0;
}

.dial {
  display: grid;
  grid-template-columns: 6.9rem repeat(9, minmax(0, 1fr));
  gap: 2px;
  font-size: 0.875rem;
  font-variant-numeric: tabular-nums;
}

.needs,
.gap {
  display: grid;
  grid-template-columns: minmax(0, 1fr);
  grid-template-rows: 2.1rem;
  grid-auto-rows: 1.55rem;
  align-items: center;
  gap: 0;
  padding-bottom: 0.2rem;
  white-space: nowrap;
}

.needs b {
  color: var(--muted-foreground);
  font-weight: 400;
}

.gap {
  position: relative;
  justify-items: center;
  border-radius: 6px;
  background: rgb(255 255 255 / 0.05);
  font-size: inherit;
  cursor: pointer;
}

.gap b {
  font: 700 1.2rem var(--font-heading);
}

/* The radio button covers its whole column. */
.gap input {
  position: absolute;
  inset: 0;
  width: 100%;
  height: 100%;
  margin: 0;
  opacity: 0;
  cursor: inherit;
}

.gap:hover {
  background: rgb(255 255 255 / 0.12);
}

.gap:has(:checked) {
  background: rgb(240 190 90 / 0.16);
  box-shadow: inset 0 0 0 2px var(--gold);
}

.gap:has(:checked) b {
  color: var(--gold);
}

.gap:has(:focus-visible) {
  outline: 2px solid var(--foreground);
  outline-offset: 1px;
}

.wrap {
  display: flex;
  flex-wrap: wrap;
  gap: 0.5rem;
}

.wrap button {
  flex: auto;
  width: auto;
}

button {
  width: 100%;
  min-height: 2.75rem;
  font-size: 1.05rem;
}

@media (max-width: 30rem) {
  .dial {
    grid-template-columns: 5.7rem repeat(9, minmax(0, 1fr));
    font-size: 0.75rem;
  }
}
