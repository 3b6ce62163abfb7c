.cuts {
  display: flex;
  align-items: center;
  min-height: 2.25rem;
}

p {
  flex: 1;
  margin: 0;
  font-size: 0.875rem;
  line-height: 1.25;
}

.urgent {
  color: var(--gold);
}
