.sheet {
  width: min(100% - 1.5rem, 90rem);
  margin: 0.9rem auto 2rem;
  padding: 1.5rem 1.9rem 1.9rem;
  background: var(--paper);
  color: var(--ink);
  outline: 3px double var(--rule);
  outline-offset: -11px;
  box-shadow: inset 0 0 6rem #b8934d38, 0 1rem 3rem #0009;
}

.masthead {
  display: flex;
  flex-wrap: wrap;
  align-items: center;
  gap: 0.6rem 1.1rem;
  margin-bottom: 1.1rem;
}

hgroup { display: block; flex: 1 1 14rem; }
h1 { font-size: clamp(1.5rem, 4vw, 2.2rem); line-height: 1.1; letter-spacing: 0; }
hgroup p { margin: 0; color: var(--faded-ink); font-style: italic; line-height: 1.35; }

hgroup .guild {
  color: var(--red-ink);
  font-size: 0.72rem;
  font-style: normal;
  font-weight: 700;
  letter-spacing: 0.16em;
  text-transform: uppercase;
}

.parts {
  display: grid;
  grid-template-columns: 15.5rem minmax(0, 1fr);
  align-items: start;
  gap: 1.5rem;
}

.main-column { display: grid; grid-template-columns: minmax(0, 1fr); gap: 1.5rem; }
