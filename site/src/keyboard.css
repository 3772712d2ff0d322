.keyboard {
  display: grid;
  gap: 5px;
  width: 100%;
  max-width: 40rem;
  margin: 0.4rem auto 0;
  touch-action: manipulation;
}

.letters,
.commands {
  display: flex;
  justify-content: center;
  gap: 4px;
}

.letters button {
  width: calc(10% - 4px);
  min-width: 0;
  height: 2.6rem;
  padding: 0;
  font-size: 1.3rem;
}

kbd {
  padding: 0;
  border: 0;
  background: none;
  box-shadow: none;
  color: var(--gold);
  font: inherit;
  font-style: italic;
}

@media (width > 56rem) and (not (pointer: coarse)) {
  .letters,
  .ask { display: none }
}

@media (width <= 56rem) or (pointer: coarse) {
  kbd { display: none }

  /* A label takes two lines where it has to, so that the mouse needs no row of its own. */
  .commands button {
    flex: 1 1 3.5rem;
    height: 2.75rem;
    padding: 0 0.2rem;
    font-size: 0.95rem;
    line-height: 1.1;
    white-space: normal;
  }

  .commands button:nth-child(1) { flex-basis: 2.75rem }

  .commands button:nth-child(2) { flex-grow: 3 }

  .commands .ask {
    flex: 1 0 6.2rem;
    color: var(--gold);
  }
}

/* On the shortest upright phones, the page can't get any smaller to make room for the score. */
@media (width < 35rem) and (height <= 37rem) {
  .letters button {
    height: 2.5rem;
    min-height: 0;
  }
}
