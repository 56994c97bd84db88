.slip {
  width: min(26rem, 100% - 1rem);
  padding: 1rem min(1.2rem, 3vw);
  border: 3px double var(--rule);
  border-radius: 0;
  background: var(--paper);
  color: var(--ink);

  /* This keeps the message in sight beside whatever has the focus. */
  scroll-padding-block: 5.5rem 4rem;
}

form { display: grid; grid-template-columns: minmax(0, 1fr); gap: 0.6rem; }
label, legend { font-size: 0.7rem; font-weight: 700; letter-spacing: 0.14em; text-transform: uppercase; }
legend { padding: 0; }
legend i { margin-inline-start: 0.6rem; color: var(--faded-ink); font-size: 0.9rem; font-weight: 400; letter-spacing: 0; text-transform: none; }

input { padding: 0 0.3rem; background: var(--paper-light); font-weight: 400; letter-spacing: 0; }

[role="alert"] { min-height: 1.3em; color: var(--red-ink); font-weight: 700; line-height: 1.3; }
fieldset { display: grid; grid-template-columns: repeat(auto-fit, minmax(max(7.5rem, 40%), 1fr)); gap: 0; margin: 0; padding: 0; border: 0; }

.skill {
  display: flex;
  align-items: center;
  justify-content: start;
  gap: 0.3rem;
  min-height: 2.5rem;
  padding: 0 0.3rem;
  border-radius: 0;
  line-height: 1.15;
  text-align: start;
  cursor: pointer;
}

.skill:hover { background: var(--paper-dark); }
.skill[aria-checked="true"] { background: var(--pen-wash); color: var(--pen); }
