.wheels {
  --close-ups: 9.5rem;

  display: grid;
  gap: 0.25rem;
  padding-block: 0.5rem;
}

/* With one or two wagons, there's room for a closer look. */
.wheels:not(:has(.wheel:nth-child(4))) {
  --close-ups: min(12rem, 40vw);
}

.wheels:not(:has(.wheel:nth-child(3))) {
  --close-ups: min(100%, 20rem);

  justify-items: center;
  text-align: center;

  .wheel {
    grid-template-columns: minmax(0, 1fr);
    width: var(--close-ups);
  }
}

.captions {
  display: grid;
  grid-template-columns: 1fr 1fr;
  width: var(--close-ups);
  color: var(--muted-foreground);
  font-size: 0.75rem;
  text-align: center;
}

.wheel {
  display: grid;
  grid-template-columns: var(--close-ups) minmax(0, 1fr);
  align-items: center;
  gap: 0.6rem;
}

canvas {
  display: block;
  width: 100%;
}

p {
  margin: 0;
  font-size: 0.875rem;
  line-height: 1.4;
}

.build,
.illusion {
  color: var(--muted-foreground);
}

strong {
  margin-right: 0.2rem;
  font: 700 1.05rem var(--font-heading);
}

/* This is empty while the wagons roll. */
.outcome {
  min-height: 1lh;
}

@media (max-width: 30rem), (max-height: 45rem) {
  .wheels {
    --close-ups: 7.5rem;
  }
}
