.cinema {
  width: min(100vw - 1rem, (100dvh - 9rem) * 1.6 * 1.14);
  max-width: none;
  max-height: none;
  padding: 0;
  border: 0;
  background: #0b0706;
}

.cinema::backdrop {
  background: rgb(5 3 2 / 0.92);
}

/* Velvet curtains hang round the screen. */
.theater {
  margin: 0;
  padding: 1.4rem 6% 0.9rem;
  background:
    linear-gradient(rgb(0 0 0 / 0.55), transparent 12%, transparent 65%, #0b0706),
    repeating-linear-gradient(90deg, #3d0a0c 0, #8c1c1c 1.1%, #5a1012 1.7%, #3d0a0c 2%);
}

.screen {
  position: relative;
  overflow: hidden;
  border-radius: 12px;
  box-shadow: 0 0 0 5px #0b0706, 0 0 3rem rgb(255 220 160 / 0.25);
}

canvas {
  display: block;
  width: 100%;
  filter: brightness(0.8) sepia(0.75) contrast(1.15);
}

.screen::after {
  content: "";
  position: absolute;
  inset: 0;
  background: radial-gradient(ellipse at center, transparent 50%, rgb(15 8 0 / 0.6));
}

.lobby {
  justify-content: center;
  margin: 0;
  padding: 0.3rem 0.5rem 0.9rem;
}
