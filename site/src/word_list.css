h2 {
  display: flex;
  justify-content: space-between;
  align-items: baseline;
  margin: 0 0 0.3rem;
  font-size: 1.15rem;
  font-style: italic;
  font-weight: 500;
  overflow-wrap: anywhere;
}

small,
p {
  color: var(--faded);
  font-size: 0.95rem;
}

p { margin: 0.5rem 0 0 }

.shelf {
  display: flex;
  flex-wrap: wrap;
  align-items: center;
  gap: 0.2rem;
  padding: 0.2rem 0;
}

.shelf > span {
  width: 1rem;
  color: var(--gold);
  font-style: italic;
}

button {
  display: block;
  width: auto;
  padding: 0.15rem 0.5rem;
  border-radius: 4px;
  background: rgb(245 232 200 / 0.08);
  cursor: pointer;
}

button:hover { background: rgb(245 232 200 / 0.2) }

button:has(b) { box-shadow: inset 0 0 0 1px rgb(240 196 85 / 0.6) }

b {
  color: var(--gold);
  text-transform: uppercase;
}

/* On a phone, the list goes right under the keys. */
@media (width <= 56rem) {
  .word-list { order: -1 }
}
