.ledger {
  display: grid;
  grid-template-columns: 1fr 1.3fr 1fr;
  margin: 0;
  padding: 0.6rem 0;
  border-block: 3px double var(--edge);
  text-align: center;
}

dt {
  color: var(--faded);
  font-size: 0.75rem;
  letter-spacing: 0.12em;
  text-transform: uppercase;
}

dd {
  margin: 0;
  color: var(--gold);
  font-size: 1.9rem;
  line-height: 1.1;
}

small {
  color: var(--faded);
  font-size: 1rem;
}

.due { display: none }

/* Where there are keys on the screen, the score is a strip that fits along with them. */
@media (width <= 56rem) or (pointer: coarse) {
  .ledger {
    display: flex;
    justify-content: center;
    padding: 0;
    border: 0;
    white-space: nowrap;
  }

  .ledger > div { flex: 0 1 5.5rem }

  dt {
    font-size: 0.6875rem;
    letter-spacing: 0.05em;
    line-height: 1;
  }

  dd { font-size: 1.1rem }

  small { font-size: 0.85rem }

  .due { display: block }

  .due dd {
    color: var(--cream);
    font-style: italic;
  }
}
