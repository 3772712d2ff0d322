nav {
  display: flex;
  gap: 0.2rem;
}

nav button {
  display: grid;
  justify-items: center;
  gap: 0;
  flex: 1;
  padding: 0.2rem 0.7rem;
  border-radius: var(--radius);
  color: var(--faded);
  line-height: 1.1;
  cursor: pointer;
}

nav button:hover,
nav button[aria-current="true"] {
  background: rgb(245 232 200 / 0.12);
  color: var(--cream);
}

@media (width <= 56rem) {
  nav button { padding-inline: 0 }
}

@media (35rem <= width < 45rem) {
  nav button { font-size: 0.95rem }
}

.rating {
  color: var(--gold);
  font-size: 0.75rem;
}

.colophon {
  display: grid;
  gap: 0.6rem;
  text-align: center;
}

.colophon h2 {
  margin: 0.6rem 0 0;
  font-size: 1.25rem;
  font-weight: 500;
}

.colophon .rating {
  font-size: 3.5rem;
  line-height: 1;
}

.colophon p {
  margin: 0;
  color: var(--faded);
}

.colophon .verdict {
  color: var(--cream);
  font-size: 1.35rem;
  font-style: italic;
  line-height: 1.25;
}
