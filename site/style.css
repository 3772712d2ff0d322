@import "stet/look";

@palette { color: #d9a326; gray: warm }

:root {
  --font-sans: "Iowan Old Style", "Palatino Linotype", Palatino, Georgia, "Liberation Serif", serif;
  --font-heading: var(--font-sans);
  --font-size: 1.0625rem;
  --radius: 6px;
  --gold: #f0c455;
  --cream: #f5e8c8;
  --rubric: #ff9a85;
  --faded: #c4ae8c;
  --edge: rgb(240 196 85 / 0.22);
}

/* The desk is dark oak, with a candle somewhere above it. */
body {
  min-height: 100dvh;
  background:
    radial-gradient(ellipse at 38% 25%, rgb(255 170 70 / 0.2), transparent 70%),
    repeating-linear-gradient(1deg, transparent 0 7px, rgb(0 0 0 / 0.07) 9px 10px, transparent 13px 23px),
    #22140d;
}

/* The page is as large as the window's height allows. */
#desk {
  display: grid;
  grid-template-columns: minmax(0, max(36rem, (100dvh - 10.5rem) * 10 / 7)) 19rem;
  justify-content: center;
  align-content: start;
  gap: 0.6rem 1.25rem;
  min-height: 100dvh;
  padding: 0.8rem 1.25rem 0;
  color: var(--cream);
  background: none;
  outline: none;
}

#desk > header {
  grid-column: 1 / -1;
  display: flex;
  flex-wrap: wrap;
  align-items: center;
  gap: 0.4rem 1rem;
}

h1 {
  margin: 0 auto 0 0;
  color: var(--gold);
  font-size: 1.8rem;
  font-style: italic;
  font-weight: 500;
}

canvas {
  display: block;
  width: 100%;
  aspect-ratio: 10 / 7;
}

#remark {
  min-height: 1.6em;
  margin: 0.5rem 0 0;
  font-size: 1.15rem;
  text-align: center;
}

aside {
  display: flex;
  flex-direction: column;
  gap: 0.8rem;
  padding-top: 0.3rem;
}

button:not(.plain, .primary, .ghost) {
  background: rgb(245 232 200 / 0.11);
  color: var(--cream);
}

button:not(.plain, .primary, .ghost):hover { background: rgb(245 232 200 / 0.2) }

dialog {
  border: 1px solid var(--edge);
  background: #2d1c12;
  color: var(--cream);
}

@media (width <= 56rem) {
  #desk {
    grid-template-columns: minmax(0, 1fr);
    row-gap: 0.2rem;
    padding: 0.2rem 0.25rem 1rem;
  }

  #desk > header { padding-inline: 0.5rem }

  h1 { font-size: 1.4rem }

  /* There's room for two lines, so that the keys don't move under a finger. */
  #remark {
    min-height: 2.5em;
    font-size: 1rem;
    line-height: 1.25;
  }
}

/* Where there's no room beside the page, the score goes above it, and the rest below its keys. */
@media (width <= 56rem) or ((pointer: coarse) and (height <= 36rem)) {
  aside { display: contents }

  #desk > aside > * { margin: 0.6rem 0.5rem 0 }

  #desk > header { order: -3 }

  #desk > aside > .ledger {
    order: -2;
    margin: 0;
  }

  .sheet,
  .errand { order: -1 }
}

/* Where there are keys on the screen, the page leaves room for them, the remark and the header. */
@media (width <= 56rem) or (pointer: coarse) {
  #desk > header {
    flex-wrap: nowrap;
    column-gap: 0.5rem;
  }

  #desk > header > nav { flex: 0 1 24rem }

  canvas {
    max-width: max(17.5rem, (100svh - 20rem) * 10 / 7);
    margin-inline: auto;
  }

  /* The mouse's button is among the keys. */
  aside > button { display: none }
}

/* On a narrow screen, it leaves room for the score too. */
@media (width <= 56rem) {
  canvas { max-width: max(17.5rem, (100svh - 21rem) * 10 / 7) }
}

/* The title takes two lines where it has to, to leave room for the buttons beside it. */
@media (width < 45rem) {
  #desk > header { column-gap: 0.25rem }

  h1 {
    flex: 1 1 0;
    min-width: 5.25rem;
    font-size: 1.15rem;
    line-height: 1;
  }
}

/* On a phone that's upright, the folios take a row of their own. */
@media (width < 35rem) {
  #desk > header {
    flex-wrap: wrap;
    row-gap: 0;
  }

  #desk > header > nav {
    order: 1;
    flex: 100%;
  }

  canvas { max-width: max(17.5rem, (100svh - 23.75rem) * 10 / 7) }
}

/* On a phone that's on its side, that room is beside the page. */
@media ((width <= 56rem) or (pointer: coarse)) and (width >= 35rem) and (height <= 36rem) {
  #desk {
    grid-template-columns: minmax(0, 3fr) minmax(17.5rem, 2fr);
    grid-template-rows: auto auto minmax(1.4rem, 1fr) auto;
    align-items: center;
    gap: 0;
    padding-top: 0.1rem;
  }

  .sheet { display: contents }

  aside > * { grid-column: 1 / -1 }

  #desk > aside > .ledger { grid-area: 2 / 1 }

  h1 {
    font-size: 1.15rem;
    line-height: 1;
  }

  #remark {
    grid-area: 2 / 2 / span 2;
    margin: 0;
    line-height: 1.1;
  }

  .keyboard { grid-area: 4 / 2 }

  canvas {
    grid-area: 3 / 1 / span 2;
    max-width: max(17.5rem, (100svh - 5.25rem) * 10 / 7);
  }
}
