.members { display: grid; grid-template-columns: repeat(auto-fit, minmax(6.2rem, 1fr)); gap: 0.6rem; margin-top: 0.8rem; }

.member {
  --arms-size: 1.8rem;
  --stamp-size: 0.85rem;
  display: grid;
  justify-items: center;
  gap: 0.2rem;
  padding: 0.8rem 0.5rem 0.5rem;
  border: 1px solid var(--rule);
  background: var(--paper-light);
  color: var(--ink);
  line-height: 1.2;
  text-align: center;
  cursor: pointer;
}

.member:hover { border-color: var(--ink); }
.member[aria-pressed="true"] { border-style: dashed; background: none; }
.member[aria-pressed="true"] :is(.portrait, .who) { filter: grayscale(1); opacity: 0.55; }
.who { display: grid; align-self: start; }
.name { color: var(--pen); font-size: 1.25rem; font-style: italic; overflow-wrap: anywhere; }
small { color: var(--ink); font-size: 0.9rem; }
.mark { display: grid; place-items: center; height: 1.8rem; color: var(--red-ink); font-size: 0.85rem; }

.summary { display: flex; flex-wrap: wrap; gap: 0 0.3em; margin: 0.9rem 0; font-size: 1.12rem; overflow-wrap: anywhere; }
.stranded { color: var(--red-ink); }

.covers {
  display: grid;
  grid-template-columns: repeat(auto-fill, minmax(min(17.5rem, 100%), 1fr));
  gap: 0.6rem;
  margin: 0;
  padding: 0;
  list-style: none;
}

.cover {
  --tone: var(--green-ink);
  margin: 0;
  padding: 0.55rem 0.75rem 0.65rem;
  border: 1px solid var(--rule);
  overflow-wrap: anywhere;
}

.cover.thin { --tone: var(--amber-ink); border-color: var(--amber-rule); background: var(--amber-paper); }
.cover.bare { --tone: var(--red-ink); border-color: var(--red-rule); background: var(--red-paper); }
.cover header { display: flex; align-items: center; justify-content: space-between; gap: 0.5rem; }
h3 { display: flex; align-items: center; gap: 0.4rem; font-size: 1.03rem; }
.depth { flex: none; color: var(--tone); font-size: 0.68rem; font-weight: 700; letter-spacing: 0.1em; text-transform: uppercase; }
.cover p { margin: 0.2rem 0 0.3rem; line-height: 1.3; }
.hand { --arms-size: 0.62rem; display: flex; align-items: center; gap: 0.4rem; margin-top: 0.15rem; font-size: 0.92rem; }
.hand i { color: var(--pen); }
.hand s { color: var(--faded-ink); font-style: italic; }

@media screen and (width < 640px) {
  /* Five just fit the narrowest phone at the usual font size. A larger one gets wider cards, which wrap. */
  .members { grid-template-columns: repeat(auto-fit, minmax(calc(3.25rem + 4 * max(0px, 1rem - 16px)), 1fr)); gap: 0.25rem; }
  .member { --arms-size: 1.15rem; --stamp-size: 0.55rem; grid-template-rows: auto 1fr auto; padding-inline: 0.1rem; }
  .name { font-size: 1rem; }
  small, .mark { font-size: 0.72rem; }
}

@media (forced-colors: active) {
  .member[aria-pressed="true"] { forced-color-adjust: auto; }
  .member[aria-pressed="true"] :is(.portrait, .who) { filter: none; opacity: 1; }
  .stranded { font-weight: 700; }
  .cover.thin { border: 3px dashed; }
  .cover.bare { border: 3px solid; }
}

@media print {
  .members, .part-heading p { display: none; }
  .cover { break-inside: avoid; }
}
