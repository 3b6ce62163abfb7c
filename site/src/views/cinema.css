/* It fills the window, so that a stray click can't land outside it and stop the movie. */
.cinema {
  display: grid;
  place-content: center;
  justify-items: center;
  gap: 0;
  width: 100vw;
  max-width: none;
  height: 100dvh;
  max-height: none;
  margin: 0;
  padding: 0;
  border: 0;
  border-radius: 0;
  background: #0b0706;
}

/* Velvet curtains hang round the screen. */
.theater {
  width: min(100vw, (100dvh - 7.5rem) * 1.6 * 1.13);
  margin: 0;
  padding: 1.4rem 5.5vw 0.9rem;
  background:
    linear-gradient(rgb(0 0 0 / 0.55), transparent 12%, transparent 65%, #0b0706),
    repeating-linear-gradient(90deg, #3d0a0c 0, #8c1c1c 1.1%, #5a1012 1.7%, #3d0a0c 2%);
}

.screen {
  position: relative;
  overflow: hidden;
  border-radius: 12px;
  box-shadow: 0 0 0 5px #0b0706, 0 0 3rem rgb(255 220 160 / 0.25);
}

canvas {
  display: block;
  width: 100%;
  filter: brightness(0.8) sepia(0.75) contrast(1.15);
}

.screen::after {
  content: "";
  position: absolute;
  inset: 0;
  background: radial-gradient(ellipse at center, transparent 50%, rgb(15 8 0 / 0.6));
}

.lobby {
  justify-content: center;
  margin: 0;
  padding: 0.3rem 0.5rem 0.9rem;
}
