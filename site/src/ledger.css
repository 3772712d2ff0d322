.ledger {
  display: grid;
  grid-template-columns: 1fr 1.3fr 1fr;
  margin: 0;
  padding: 0.6rem 0;
  border-block: 3px double var(--edge);
  text-align: center;
}

dt {
  color: var(--faded);
  font-size: 0.75rem;
  letter-spacing: 0.12em;
  text-transform: uppercase;
}

dd {
  margin: 0;
  color: var(--gold);
  font-size: 1.9rem;
  line-height: 1.1;
}

small {
  color: var(--faded);
  font-size: 1rem;
}
