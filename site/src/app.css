.sheet {
  --margin: 1.9rem;
  width: min(100% - 1.5rem, 90rem);
  margin: 0.9rem auto 2rem;
  padding: 1.5rem var(--margin) 0;
  background: var(--paper);
  color: var(--ink);
  position: relative;
  box-shadow: inset 0 0 6rem #b8934d38, 0 1rem 3rem #0009;
}

/* The printed border. */
.sheet::before { content: ""; position: absolute; inset: 8px; border: 3px double var(--rule); pointer-events: none; }

.masthead {
  display: flex;
  flex-wrap: wrap;
  align-items: center;
  gap: 0.6rem 1.1rem;
  margin-bottom: 1.1rem;
}

hgroup { display: block; flex: 1 1 14rem; }

/* The window's width doesn't follow the font size, so the title adds what the font has gained. */
h1 { font-size: clamp(1.5rem, 4vw + 2 * (1rem - 16px), 2.2rem); line-height: 1.1; letter-spacing: 0; }
hgroup p { margin: 0; color: var(--faded-ink); font-style: italic; line-height: 1.35; }

hgroup .guild {
  color: var(--red-ink);
  font-size: 0.72rem;
  font-style: normal;
  font-weight: 700;
  letter-spacing: 0.16em;
  text-transform: uppercase;
}

nav { display: flex; flex-wrap: wrap; align-items: center; gap: 0.4rem 1.2rem; }
nav a { color: var(--red-ink); }

.parts {
  display: grid;
  grid-template-columns: 15.5rem minmax(0, 1fr);
  align-items: start;
  gap: 1.5rem;
}

.main-column { display: grid; grid-template-columns: minmax(0, 1fr); gap: 1.5rem; }

@media (width < 79rem) {
  .parts { grid-template-columns: minmax(0, 1fr); }
}

@media (width < 40rem) {
  .sheet { --margin: 0.75rem; width: 100%; margin: 0; padding-top: 1rem; }
  .sheet::before { content: none; }
  .masthead img { width: 3rem; }
}

@media (width < 640px) {
  hgroup .guild { font-size: 0.62rem; letter-spacing: 0.06em; }
}

@media print {
  .sheet { --margin: 0px; width: 100%; margin: 0; padding: 0; background: none; box-shadow: none; zoom: 0.75; }
  .sheet::before, nav { display: none; }
}
