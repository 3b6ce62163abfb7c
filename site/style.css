@import "stet/look";

@palette { color: #e8b04a; gray: warm }

:root {
  --font-heading: Georgia, "Liberation Serif", "Times New Roman", serif;
  --gold: #f0be5a;
  --panel: #261d18;
  --background: light-dark(#fff, #17110e);
}

/* These are tints of the wagons' paint in src/paint/shapes.stet. */
.ada { color: hsl(6 95% 74%) }
.bess { color: hsl(208 90% 72%) }
.clem { color: hsl(140 52% 62%) }
.dot { color: hsl(285 75% 79%) }

/* The picture is as large as it can be while the film strip still fits in the window. */
.studio {
  max-width: max(60rem, (100dvh - 16rem) * 1.6 + 31rem);
  margin: 0 auto;
  padding: 0 1rem 1rem;
}

.studio > header {
  display: flex;
  align-items: center;
  gap: 0.25rem;
  height: 3.25rem;
  margin: 0;
  border-bottom: 3px double #4a3a2c;
}

h1,
h2 {
  font-family: var(--font-heading);
}

h1 {
  margin: 0;
  color: var(--gold);
  font-size: 1.6rem;
  letter-spacing: 0.02em;
  white-space: nowrap;
}

h1 i {
  font-size: 0.75em;
  font-weight: 400;
}

.motto {
  margin: 0.3rem auto 0 0.8rem;
  color: var(--muted-foreground);
  font: italic 1rem var(--font-heading);
}

.studio > .alert {
  margin: 0.7rem 0 0;
}

/* The question may have a title that's one long word. */
dialog.confirm {
  overflow-wrap: anywhere;
}

/* A menu then has the browser's own arrow, and needs no room for the look's. */
@media (forced-colors: active) {
  select {
    padding-inline-end: 0.25rem;
  }
}

main {
  display: grid;
  grid-template-columns: minmax(0, 1fr) 28rem;
  align-items: start;
  gap: 1rem;
  margin-top: 0.7rem;
}

.set,
.desk {
  display: grid;
  grid-template-columns: minmax(0, 1fr);
  gap: 0.6rem;
}

.set h2 {
  font-size: 1.35rem;
  white-space: pre-wrap;
  overflow-wrap: anywhere;
}

.set h2 small {
  margin-right: 0.3rem;
  color: var(--gold);
  font-size: 0.8rem;
  letter-spacing: 0.12em;
  text-transform: uppercase;
}

.desk > * {
  padding: 0.75rem;
  border-radius: 10px;
  background: var(--panel);
}

.desk h2 {
  font-size: 1.05rem;
}

/* In one column, the camera's controls come straight after the picture. */
@media (max-width: 56rem) {
  .studio {
    padding-inline: 0.5rem;
  }

  main {
    grid-template-columns: minmax(0, 1fr);
    gap: 0.6rem;
  }

  .set,
  .desk {
    display: contents;
  }

  .strip { order: 1 }
  .wheels { order: 2 }

  h1 {
    margin-right: auto;
    font-size: 1.3rem;
  }

  .motto {
    display: none;
  }
}

/* On a phone on its side, the town and the camera are level, so both can be in sight.
   - 41.5rem is the least width for a town of 300 pixels beside a camera of 20rem.
   - Up to 56rem wide, the page would otherwise have one column.
   - Up to 28rem high, even a wider screen has no room for the heading beside the camera. */
@media (orientation: landscape) and (41.5rem <= width) and ((width <= 56rem) or (height <= 28rem)) {
  main {
    grid-template-areas:
      "heading heading"
      "stage camera"
      "strip camera"
      "wheels wheels";
    grid-template-rows: auto auto 1fr auto;
    gap: 0.6rem;
  }

  .set,
  .desk {
    display: contents;
  }

  .set > hgroup { grid-area: heading }
  .stage { grid-area: stage }
  .camera { grid-area: camera }
  .strip { grid-area: strip }
  .wheels { grid-area: wheels }

  /* There's no room for the camera's usual 28rem, so its dial is as on an upright phone. */
  @media (width <= 56rem) {
    main {
      --needs-width: 5.7rem;
      --dial-font-size: 0.75rem;

      grid-template-columns: minmax(0, 1fr) max(20rem, 45%);
    }
  }
}
