.commissions {
  width: auto;
  min-height: 2.6rem;
  padding: 0.2rem 0.7rem;
  border-radius: var(--radius);
  color: var(--faded);
  cursor: pointer;
}

.commissions:hover,
.commissions[aria-current="true"],
.offer:hover {
  background: rgb(245 232 200 / 0.12);
  color: var(--cream);
}

@media (width < 45rem) {
  .commissions {
    padding-inline: 0.3rem;
    font-size: 0.95rem;
  }
}

h2 { outline: none }

ul {
  display: grid;
  gap: 0;
  padding: 0;
  border-top: 1px solid var(--edge);
  list-style: none;
}

li {
  margin: 0;
  border-bottom: 1px solid var(--edge);
}

.offer {
  display: flex;
  justify-content: space-between;
  align-items: center;
  gap: 0.75rem;
  width: 100%;
  padding: 0.35rem 0.3rem;
  line-height: 1.2;
  cursor: pointer;
}

.offer > span {
  color: var(--faded);
  font-size: 0.9rem;
  white-space: nowrap;
}

@media (width < 35rem) {
  .offer > span {
    display: grid;
    justify-items: end;
  }
}

form {
  display: grid;
  grid-template-columns: 1fr auto;
  gap: 0.4rem;
}

.own-text,
#refusal { grid-column: 1 / -1 }

#refusal {
  margin: 0;
  color: var(--rubric);
  overflow-wrap: anywhere;
}
