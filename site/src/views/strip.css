.strip {
  --sprockets: repeating-linear-gradient(90deg, transparent 0 6px, #8a7658 6px 14px, transparent 14px 20px);

  display: flex;
  justify-content: center;
  gap: 0.4rem;
  margin: 0;
  padding: 1.05rem 0.4rem;
  border-radius: 4px;
  background:
    var(--sprockets) 0 0.3rem / 100% 0.42rem no-repeat,
    var(--sprockets) 0 calc(100% - 0.3rem) / 100% 0.42rem no-repeat,
    #050403;
  list-style: none;
}

li {
  flex: 0 1 7.6rem;
  min-width: 0;
  margin: 0;
  aspect-ratio: 8 / 5;
}

.blank {
  display: grid;
  place-items: center;
  border-radius: 4px;
  background: #2b2019;
  color: #b09c80;
  font: italic 1.1rem var(--font-heading);
}

button {
  position: relative;
  display: block;
  width: 100%;
  min-height: 0;
  padding: 0;
  opacity: 1;
}

canvas {
  display: block;
  width: 100%;
  border-radius: 4px;
  filter: brightness(0.85) sepia(0.3);
  animation: develop 0.8s;
}

button:enabled:hover canvas {
  filter: none;
}

.caption {
  position: absolute;
  bottom: 0;
  left: 50%;
  translate: -50% 35%;
  padding: 0 0.35rem;
  border-radius: 4px;
  white-space: nowrap;
  background: #050403;
  color: var(--gold);
  font-size: 0.75rem;
}

@keyframes develop {
  from { filter: sepia(1) brightness(2.2) }
}
