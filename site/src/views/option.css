.option {
  display: grid;
  grid-template-columns: auto minmax(0, 1fr);
  align-content: center;
  align-items: center;
  gap: 0 0.3rem;
  padding: 0.16rem 0.2rem 0.16rem 0.4rem;
  border-radius: 0;
  color: var(--ink);
  line-height: 1.15;
  overflow-wrap: anywhere;
  text-align: start;
  cursor: pointer;
  transition: color 0.3s, background-color 0.2s;
}

/* The line through a closed option is a background, so that it can be drawn from left to right.
   The title is inline, so that if it wraps, each line gets one. */
.title {
  background: linear-gradient(currentColor, currentColor) no-repeat 0 63% / 0 1px;
  transition: background-size 0.35s ease-out;
}

small { grid-column: 2; }

/* One line keeps the columns' rows level. The padding is for the lean of the last letter. */
@media screen and (width >= 62rem) {
  small { overflow: hidden; padding-inline: 1px; text-overflow: ellipsis; white-space: nowrap; }
}

@media screen and (width < 62rem) {
  small { display: -webkit-box; overflow: hidden; -webkit-box-orient: vertical; -webkit-line-clamp: 2; }
}

b { color: var(--green-ink); font-weight: 700; }

.open:hover { background: var(--paper-dark); }
.chosen, .chosen:hover { background: var(--pen-wash); color: var(--pen); }
.chosen .title { font-weight: 700; }
.chosen small { color: #4d5a72; }
.circled { border-radius: 0.9rem 0.5rem 1rem 0.6rem; box-shadow: inset 0 0 0 2px var(--red-ink); }

.closed { --box-opacity: 0.25; color: #8f8163; opacity: 1; cursor: help; }
.closed .title { background-size: 100% 1px; }
.for-the-party, .for-the-party:hover { background: var(--faint-red-wash); }
.for-the-party, .for-the-party small { color: var(--red-ink); }

@media (forced-colors: active) {
  .closed { --box-dashes: 2; }
  .closed .title { text-decoration: line-through; }
  .for-the-party small { font-weight: 700; }
  .circled { position: relative; }
  .circled::after { content: ""; position: absolute; inset: 0; border: 3px solid; border-radius: inherit; }
}

/* The printed sheet is for the table, so it has only what was chosen. */
@media print {
  .option:not(.chosen) { display: none; }
}
