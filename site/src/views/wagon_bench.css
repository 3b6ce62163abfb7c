.roster {
  display: flex;
  align-items: center;
  gap: 0.25rem;
}

.roster > button:first-of-type {
  margin-left: auto;
}

.fittings {
  display: grid;
  grid-template-columns: minmax(0, 1fr) 4.3rem 4rem;
  gap: 0.5rem;
  margin-block: 0.6rem 0.4rem;
}

.place {
  display: grid;
  grid-template-columns: 2.6rem minmax(0, 1fr) 4.2rem;
  align-items: center;
  min-height: 2.25rem;
}

.place small {
  text-align: right;
}
