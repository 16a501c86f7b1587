section { display: grid; grid-template-columns: minmax(0, 1fr); gap: 1rem; max-width: 62rem; margin: 1rem auto }
header { display: flex; flex-wrap: wrap; align-items: center; gap: 0.5rem }
h2 { margin: 0 auto 0 0; font-size: 1.4rem }

/* A name stays on one line in the table, and wraps on a card, as its cell does. */
.link { white-space: inherit }

/* A card's negative margins would lay these buttons over each other, and under its next line. */
.icon { margin: 0 }
