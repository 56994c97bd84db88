.copy { display: grid; gap: 0.2rem; padding: 0.4rem; border-top: 1px solid var(--rule); text-align: center; }

button {
  display: block;
  height: auto;
  min-height: 1.8rem;
  padding: 0.15rem 0.4rem;
  color: var(--ink);
  font-size: 0.85rem;
  line-height: 1.15;
  overflow-wrap: anywhere;
  white-space: normal;
}

button:hover { background: var(--paper-dark); }
.closed button { text-decoration: line-through; cursor: help; }

small { overflow-wrap: anywhere; }
small:empty { display: none; }
.for-the-party :is(.paper-button, small) { color: var(--red-ink); }

@media (pointer: coarse) {
  button { min-height: 2.75rem; }
}

@media (forced-colors: active) {
  .for-the-party small { font-weight: 700; }
}

@media print {
  .copy { display: none; }
}
