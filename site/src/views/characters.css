.characters {
  display: grid;
  grid-template-columns: repeat(5, minmax(0, 1fr));
  border-inline-start: 1px solid var(--rule);
}

.character { border: solid var(--rule); border-width: 0 1px 1px 0; }

/* The names stay in view while their columns scroll by. */
.character > header {
  position: sticky;
  top: 0;
  z-index: 1;
  display: flex;
  align-items: center;
  gap: 0.5rem;
  padding: 0.45rem 0.5rem;
  background: var(--paper-light);
  box-shadow: 0 1px var(--rule);
}

input { width: 100%; min-width: 0; padding: 0 0.15rem; background: none; text-overflow: ellipsis; }

/* The stock name is the character's name until another is typed. */
input:not(:focus)::placeholder { color: var(--pen); opacity: 1; }

/* The stamp goes under the number, since side by side they would leave no room for the name. */
.beside-name { display: grid; flex: none; justify-items: start; }
.number { color: var(--pen); font-size: 1.1rem; font-style: italic; line-height: 1; }

h3 {
  display: flex;
  align-items: baseline;
  justify-content: space-between;
  padding: 0.2rem 0.5rem;
  border-block: 1px solid var(--rule);
  background: var(--paper-dark);
  font-size: 0.7rem;
  letter-spacing: 0.14em;
  text-transform: uppercase;
}

.tally { color: var(--faded-ink); font-size: 0.8rem; font-weight: 400; letter-spacing: 0; text-transform: none; }
.tally.full { color: var(--green-ink); font-weight: 700; }
.options { display: grid; }

@media screen and (width < 62rem) {
  .characters { grid-template-columns: minmax(0, 1fr); gap: 1rem; border: 0; }
  .character { border-width: 1px; }
  .options { grid-template-columns: repeat(auto-fill, minmax(clamp(8.5rem, 45%, 12rem), 1fr)); grid-auto-rows: minmax(2.75rem, auto); }
}

/* A field cuts a long name short, and on paper there's no way to see the rest. */
.printed-name { flex: 1 1 5rem; color: var(--pen); font-size: 1.2rem; font-style: italic; line-height: 1.15; overflow-wrap: anywhere; }

@media screen {
  .printed-name { display: none; }
}

@media (forced-colors: active) {
  input:not(:focus)::placeholder { color: FieldText; }
}

@media print {
  .character { display: grid; grid-row: span 5; grid-template: subgrid / minmax(0, 1fr); }
  .character > header { flex-wrap: wrap; align-content: start; }
  .options { align-content: start; }
  input, .number { display: none; }
}
