h2 { outline: none }

ul {
  display: grid;
  gap: 0.5rem;
  padding: 0;
  list-style: none;
}

b { color: var(--gold) }

.welcome { margin-block: auto 5.5rem }

.welcome p {
  margin: 0;
  line-height: 1.3;
}

.welcome .example {
  display: flex;
  gap: 1px;
  margin-top: 0.4rem;
}

.example span {
  flex: 0 1 2.35rem;
  background: var(--cream);
  color: #2e1d14;
  font-size: 1.4rem;
  line-height: 2.2rem;
  text-align: center;
}

.example .gilded {
  background: #24479b;
  box-shadow: inset 0 0 0 2px var(--gold);
  color: var(--gold);
}
