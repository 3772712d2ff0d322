.keyboard {
  display: grid;
  gap: 5px;
  width: 100%;
  max-width: 40rem;
  margin: 0.4rem auto 0;
  touch-action: manipulation;
}

.letters,
.commands {
  display: flex;
  justify-content: center;
  gap: 4px;
}

.letters button {
  width: calc(10% - 4px);
  min-width: 0;
  height: 2.6rem;
  padding: 0;
  font-size: 1.3rem;
}

kbd {
  padding: 0;
  border: 0;
  background: none;
  box-shadow: none;
  color: var(--gold);
  font: inherit;
  font-style: italic;
}

@media (width > 56rem) and (not (pointer: coarse)) {
  .letters { display: none }
}

@media (width <= 56rem) or (pointer: coarse) {
  kbd { display: none }

  .commands button {
    flex: 1;
    padding-inline: 0.3rem;
  }

  .commands button:nth-child(2) { flex: 1.6 }
}
