.stage {
  position: relative;
  overflow: hidden;
  border-radius: 10px;
}

canvas {
  display: block;
  width: 100%;
}

/* The corners fall off, as they do through an old lens. */
.stage::after {
  content: "";
  position: absolute;
  inset: 0;
  background: radial-gradient(ellipse at center, transparent 55%, rgb(110 50 10 / 0.3));
  pointer-events: none;
}
