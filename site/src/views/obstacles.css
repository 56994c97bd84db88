/* Where there's room, the obstacles stay in view beside the party. */
@media screen and (width >= 79rem) and (height >= 43rem) {
  .obstacles {
    position: sticky;
    top: 0.2rem;
    max-height: calc(100dvh - 0.2rem - var(--clerk-room));
    overflow-y: auto;

    /* This leaves room for the focus ring, which would be cut off. */
    margin: -0.4rem;
    padding: 0.4rem;
  }
}

.rule { margin: 0.5rem 0; color: var(--faded-ink); font-size: 0.95rem; font-style: italic; line-height: 1.3; }
ul { margin: 0; padding: 0; list-style: none; border-top: 1px solid var(--rule); }
li { display: grid; grid-template: 1fr auto / minmax(0, 1fr); margin: 0; border-bottom: 1px solid var(--rule); }

.obstacle {
  display: grid;
  grid-template-columns: auto 1fr auto;
  align-items: center;
  gap: 0 0.5rem;
  width: 100%;
  padding: 0.4rem;
  color: var(--faded-ink);
  line-height: 1.25;
  text-align: start;
  cursor: pointer;
  transition: background-color 0.15s;
}

.obstacle[aria-checked="true"] { background: var(--paper-light); color: var(--ink); }
.obstacle[aria-checked="true"] .title { font-weight: 700; }
.obstacle:hover { background: var(--paper-dark); }
.title { display: flex; align-items: center; gap: 0.4rem; font-size: 1.03rem; overflow-wrap: anywhere; }
small { grid-column: 2 / -1; overflow-wrap: anywhere; color: var(--faded-ink); font-size: 0.82rem; font-style: italic; }
.one-too-many small { color: var(--red-ink); }
.obstacle.blamed { background: var(--red-wash); color: var(--red-ink); }

.own-tools { display: flex; justify-content: end; gap: 0.3rem; }
.own-tools button { min-height: 1.6rem; padding: 0 0.5rem; color: var(--red-ink); font-size: 0.85rem; text-decoration: underline; cursor: pointer; }
.own-tools button:hover { background: var(--paper-dark); }
.obstacle[aria-checked="true"] + .own-tools { background: var(--paper-light); }
.obstacle.blamed + .own-tools { background: var(--red-wash); }

@media (pointer: coarse) {
  .own-tools button { min-height: 2.5rem; padding-inline: 0.8rem; }
}

.add { margin-top: 0.6rem; height: auto; white-space: normal; }

.pips { display: flex; gap: 0.2rem; }
.pip { width: 0.8rem; height: 0.8rem; border: 1px dashed currentColor; border-radius: 50%; transition: background-color 0.3s; }
.pip.filled { border: 1px solid var(--green-ink); background: var(--green-ink); }

@media (width < 79rem) {
  ul { display: grid; grid-template-columns: repeat(auto-fill, minmax(min(13.5rem, 100%), 1fr)); column-gap: 0.5rem; }
  .obstacle { height: 100%; align-content: start; }
}

@media (forced-colors: active) {
  .pip.filled { border-color: currentColor; background: ButtonText; }
  .one-too-many small { font-weight: 700; }
  .obstacle.blamed { border: 4px solid; border-radius: 0.9rem; }
}

@media print {
  .rule, .pips, .own-tools, .add, li:has([aria-checked="false"]) { display: none; }
}
