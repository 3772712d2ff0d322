.errand {
  display: grid;
  grid-template-columns: repeat(4, 1fr);
  gap: 0.2rem 0;
  margin: 0;
  padding: 0;
  list-style: none;
}

li {
  display: grid;
  margin: 0;
  padding: 0.15rem 0.2rem;
  border-radius: 4px;
  line-height: 1.15;
  text-align: center;
}

small {
  color: var(--faded);
  font-size: 0.75rem;
}

.is-current { box-shadow: inset 0 0 0 1px var(--gold) }

.is-delivered i {
  color: var(--rubric);
  text-decoration: underline;
}

.is-missed i {
  color: var(--faded);
  text-decoration: line-through;
}
