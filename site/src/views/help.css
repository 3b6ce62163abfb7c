.help {
  width: min(100vw - 1rem, 44rem);
  max-width: none;
}

.demo {
  display: grid;
  grid-template-columns: repeat(auto-fit, minmax(15rem, 1fr));
  align-items: center;
  gap: 1rem;
  padding: 0.9rem;
  border-radius: 10px;
  background: var(--background);
}

figure {
  margin: 0;
}

figcaption {
  display: grid;
  grid-template-columns: 1fr 1fr;
  color: var(--muted-foreground);
  text-align: center;
}

output {
  color: var(--gold);
}

li + li {
  margin-top: 0.35rem;
}
