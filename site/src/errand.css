.errand {
  display: grid;
  grid-template-columns: repeat(4, 1fr);
  gap: 0.2rem 0;
  margin: 0;
  padding: 0;
  list-style: none;
}

li {
  display: grid;
  margin: 0;
  padding: 0.15rem 0.2rem;
  border-radius: 4px;
  line-height: 1.15;
  text-align: center;
}

/* A word that can be changed fills its cell, so that it's as easy to tap as it can be. */
li > button {
  display: grid;
  justify-items: center;
  gap: 0;
  width: auto;
  margin: -0.15rem -0.1rem;
  padding: 0.15rem 0.1rem;
  border-radius: inherit;
  background: rgb(245 232 200 / 0.08);
  line-height: inherit;
  cursor: pointer;
}

li > button:hover { background: rgb(245 232 200 / 0.2) }

small {
  color: var(--faded);
  font-size: 0.75rem;
}

.is-current { box-shadow: inset 0 0 0 1px var(--gold) }

.is-delivered i {
  color: var(--rubric);
  text-decoration: underline;
}

.is-missed i {
  color: var(--faded);
  text-decoration: line-through;
}

form {
  display: grid;
  gap: 0.4rem;
}

#objection {
  margin: 0;
  color: var(--rubric);
  overflow-wrap: anywhere;
}
